// The last minute of a wait, and then the buttons that put out whoever is still awaited.
import icons { Icon }
import tab
import widgets/dialog
import ../../src/chamber { Chamber, Seat, Turn }
import ../../src/floor

// Give this the deadline as its key, so that it starts over with each wait.
pub view Deadline(room: Chamber, turn: Turn, deadline: Moment) {
  var time_left: Duration? = none
  live awaited = room.seats.filter(seat => seat.is_awaited)

  task count_down {
    run while tab.visible

    // The device's clock will do in an outage, since the server refuses a call that's too soon.
    server_time = await Server.chamber.server_time() catch _ { Clock.now() }
    local_deadline = Clock.now() + (deadline - server_time)
    loop {
      left = local_deadline - Clock.now()
      @time_left = left.round_up(1s)
      if left <= 0s { break }
      await sleep(left - (left.round_up(1s) - 1s))
    }
  }

  match @time_left {
    some(left) if left <= 0s => <div class="deadline">
      <p role="status">
        if @awaited.any(seat => seat.is_you) {
          "Your time is up. You can still move, until someone puts you out."
        } else {
          "Time is up."
        }
      </p>
      if room.may_put_out {
        for seat in @awaited {
          <PutOutButton code={room.code} turn={turn} seat={seat}/>
        }
      }
    </div>
    some(left) if left <= 1m => <p class="deadline" role="timer">
      <Icon name={icons.hourglass}/>"{left.seconds().with_noun("second", "seconds")} left"
    </p>
    else => {}
  }
}

view PutOutButton(code: Text, turn: Turn, seat: Seat) {
  <button
    class="brass"
    on.click={
      detail = "They can keep watching, but they can't come back or win."
      if await dialog.confirm(
        "Put {seat.name} out?",
        detail,
        accept: "Yes, put them out",
        is_destructive: true,
      ) {
        await Server.floor.put_out(code, turn.number, seat.id)
      }
    }
  >
    "Put {seat.name} out"
  </button>
}
