// Plays the short game in README.md, a numbered step at a time. Change the two together.
import test_tabs { open_tab }
import server/scenarios { wait }
import ./account { join_by_form }
import ./main { play }
import ./reading { book_status, figures, pick, squares_with }

with scenarios

test "the short game in the README ends in a standing ovation" with test_tabs {
  play(() => {
    dee = open_tab("/")
    join_by_form(dee, "Dee")

    dee.type("Title", "Dusk")
    dee.type("Actors, besides you", "1")
    dee.click("Start the show")

    dee.click("Scene")
    for _ in 0..2 { dee.click("Remove this cue") }
    dee.type("On beat", "2")
    pick(dee, squares_with(dee, "mark"))
    pick(dee, "A1 C1")

    dee.click("Entrances")
    pick(dee, figures(dee, "actor").replace("Entrance 1 on ", ""))
    pick(dee, "A1")
    dee.click("Save the scene")

    dee.click("Copy the link")
    code = dee.copied()?.cut_last('/').1 else panic("no link was copied")
    ann = open_tab("/join/{code}", browser: "private window")
    join_by_form(ann, "Ann")
    ann.click("Join the cast")

    wait(2s)
    dee.click("Raise the curtain")

    wait(2s)
    pick(ann, "B1 C1")
    for square in ["B1", "C1"] {
      ann.click("Commit {square}")
      wait(2s)
    }

    for tab in [ann, dee] {
      expect figures(tab, "actor") == "Ann on C1" and figures(tab, "shadow") == "Ann's shadow on A1"
      expect tab.is_visible("A standing ovation!") and tab.is_visible("The company hit 1 of 1 cue.")
      expect book_status(tab) == "Can be won with 1 actor"
    }
  })
}
