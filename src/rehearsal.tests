// Trying a scene alone, through the page.
import test_tabs { css, open_tab }
import server/scenarios { becomes_true }
import ./company { troupe }
import ./main { play }
import ./reading { figures, pick, score_card }
import ./runs { on_stage, tracks_of }
import ./shows { revision }

with scenarios

test "a rehearsal follows the rules, can be undone, and leaves the real run alone" with test_tabs {
  play(() => {
    show = on_stage()
    tab = show.ann.open_tab("/shows/{show.id}/rehearse")
    tab.click("Move Bo first")
    pick(tab, "D1 B1  C1 C1")
    expect tab.has_text(css(".toasts"), "Ann has just claimed C1.")
    pick(tab, "D2")
    expect score_card(tab)[0] == "1 of 2 hit"
    tab.click("Undo")
    expect score_card(tab)[0] == "0 of 2 hit" and tab.is_visible("Bo's step for beat 2")
    expect tracks_of(show) == ["A1", "E1"]
  })
}

test "a rehearsal starts over if the director changes the scene" with test_tabs {
  play(() => {
    show = troupe()
    tab = show.ann.open_tab("/shows/{show.id}/rehearse")
    pick(tab, "B1 D1")
    _ = show.dee.send(Server.shows.revise(show.id, revision(it => it.entrances.truncate(1))))
    expect becomes_true(2s, () => figures(tab, "actor") == "Ann on A1")
  })
}

test "a visitor can win the practice scene, and move on to a harder one" with test_tabs {
  play(() => {
    tab = open_tab("/")
    tab.click("Try it alone first")
    pick(tab, "B2 C2  C1 D1 E1")
    tab.click("Stand still")
    pick(tab, "E2 E3 D3 C3")
    expect tab.is_visible("The company hit 3 of 3 cues.")
    tab.click("Tricky")
    expect score_card(tab)[0] == "0 of 4 hit"
  })
}
