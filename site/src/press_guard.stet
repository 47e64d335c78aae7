// Accept and Challenge appear unasked, where the user may be about to tap something else. So they
// ignore any press that begins before they're ready, however late it ends.

// When the latest press began. It's unseen if the buttons have felt none since their last click.
type PressStart = unseen | too_early | in_time

pub type PressGuard { pub readonly is_ready: Bool = false, start: PressStart = :unseen }

pub fn PressGuard.new() -> PressGuard { PressGuard {} }

pub fn PressGuard.become_ready(edit self) { @is_ready = true }

pub fn PressGuard.begin_press(edit self) {
  @start = if @is_ready { :in_time } else { :too_early }
}

// A click comes as its press ends. Returns whether it counts.
pub fn PressGuard.end_press(edit self, click: PointerEvent) -> Bool {
  start = replace(edit @start, :unseen)
  if click.click_count == 0 { return true }  // It's from a key, which can't have begun early.
  match start {
    :in_time => true
    :too_early => false
    :unseen => not click.touch  // That finger was down before the buttons came.
  }
}
