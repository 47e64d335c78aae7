import test_tabs { css, open_tab }
import server/scenarios { anonymous, kill, start, wait }
import ./helpers/hosting { convened, too_many_summits }
import ./helpers/players { begin_game }
import ./helpers/samples { sample_terms }
import ./helpers/users { join_by_form, joined }
import ./main { play }

test "a summit is convened once, even if that's sent again after a crash" with scenarios {
  play(() => {
    ann = joined("ann")
    same_call = ann.with_header("idempotency-key", "k1")
    code = convened(same_call)
    kill()
    start([])
    expect convened(same_call) == code
    expect ann.send(Server.summits.mine()).map(it => it.code) == [code]
    expect joined("bo").send(Server.summits.mine()).is_empty()
    expect convened(anonymous()) fails e and e.kind is :signed_out
  })
}

test "someone can host 300 summits in a day, and no more until the next" with scenarios {
  set_time_limit(2m)
  play(() => {
    ann = joined("ann")
    for _ in 0..300 { _ = convened(ann) }
    expect convened(ann) fails e and e.message == too_many_summits
    _ = convened(joined("bo"))
    wait(25h)
    _ = convened(ann)
  })
}

test "a host is told what's wrong with their list, and mends it" with scenarios, test_tabs {
  play(() => {
    tab = open_tab("/")
    join_by_form(tab, "ann")
    tab.click("Host a summit")
    tab.type("Title", "The Soup Accords")
    tab.type("Meanings", "soup\nhat")
    tab.click("Convene")
    expect tab.is_visible("List 8 to 40 meanings, one to a line. You have 2.")
    tab.type("Meanings", sample_terms().meanings)
    tab.click("Convene")
    tab.visit("/")
    expect tab.texts(css(".summits h3")) == ["The Soup Accords"]
  })
}

test "a title has at most 60 characters" with scenarios, test_tabs {
  play(() => {
    tab = joined("ann").open_tab("/convene")
    tab.type("Title", "é".repeat(61))
    tab.click("At home")
    tab.click("Convene")
    expect tab.is_visible("Enter a title of up to 60 characters.") and tab.address() == "/convene"

    tab.type("Title", "é".repeat(60))
    tab.click("Convene")
    expect tab.texts(css("h1")) == ["é".repeat(60)]
  })
}

test "ready-made lists add to what was typed, with no repeats, up to the limit"
    with scenarios, test_tabs {
  play(() => {
    tab = joined("ann").open_tab("/convene")
    tab.type("Title", "Talks")
    tab.type("Meanings", "soup\nA WET SOCK")
    tab.click("At home")
    expect tab.is_visible("One to a line, from 8 to 40. You have 19.")
    tab.click("Abroad")
    tab.click("At work")
    tab.click("Convene")
    expect tab.is_visible("3 rounds, with a word for each of these 40 meanings.")
  })
}

test "the first screen says how each summit stands, and lists those that are over last"
    with scenarios, test_tabs {
  play(() => {
    game = begin_game(["ann", "bo"])
    (ann, bo) = (game.client("ann").open_tab("/"), game.client("bo").open_tab("/"))
    wait(1s)
    _ = convened(game.client("ann"), title: "Later")
    wait(2s)
    expect ann.texts(css(".summits .badge")) == ["Gathering", "Your move"]
    expect ann.texts(css(".summits p")) == ["ann", "ann and bo"]
    expect bo.texts(css(".summits .badge")) == ["Under way"]

    newest = game.redealt_until(_ => true)
    newest.walk_out("ann")
    wait(2s)
    expect ann.texts(css(".summits .badge")) == ["Gathering", "Your move", "Over"]
    expect bo.texts(css(".summits .badge")) == ["Under way", "You won"]
  })
}

test "the list stops at 60 by dropping one that's over, which still opens" with scenarios {
  play(() => {
    oldest = begin_game(["ann", "bo"])
    ann = oldest.client("ann")
    var open_codes: List<Text> = [oldest.code]
    for _ in 0..59 {
      wait(1s)
      open_codes.push(convened(ann))
    }

    wait(1s)
    newest = oldest.redealt_until(_ => true)
    newest.walk_out("bo")
    expect ann.send(Server.summits.mine()).map(it => it.code) == open_codes.reversed()
    expect newest.room("ann").stage is :over(:deserted)
  })
}
