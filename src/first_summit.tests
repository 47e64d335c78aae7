// The example in README.md, step by step. If this has to change, so does that.
import test_tabs { css, open_tab }
import server/scenarios { wait }
import ./helpers/users { join_by_form }
import ./main { play }

test "a newcomer's first summit goes as README.md says" with scenarios, test_tabs {
  set_time_limit(2m)
  play(() => {
    ann = open_tab("/")
    join_by_form(ann, "Ann")
    ann.click("Host a summit")
    ann.type("Title", "Talks")
    ann.click("At home")
    ann.type("Rounds", "1 turn for each delegate")
    ann.click("Convene")

    bo = open_tab(ann.address(), browser: "second")
    join_by_form(bo, "Bo")
    bo.click("Take a seat")
    wait(2s)
    ann.click("Begin the summit")

    for (speaker, answer, listener, response) in [
      (ann, "wombat", bo, "Accept"),
      (bo, "yak", ann, "Challenge"),
    ] {
      speaker.type("Your translation", answer)
      speaker.click("Declare it")
      wait(2s)
      listener.click(response)
    }

    wait(2s)
    for tab in [ann, bo] {
      expect tab.is_visible("Ann wins") and tab.texts(css(".standings b")) == ["13", "9"]
      expect tab.texts(css(".standings small"))[0]
        == "11 from play, and 2 for 1 invention · 1 bluff caught"
    }
  })
}
