import test_tabs { css }
import server/scenarios { becomes_true, wait }
import ./company { Troupe, troupe }
import ./main { play }
import ./runs { on_stage, tracks_of }

with scenarios

test "whispers reach the company in order, and typing one takes no step" with test_tabs {
  play(() => {
    show = on_stage()
    (ann, bo) = (show.ann.open_tab("/shows/{show.id}"), show.bo.open_tab("/shows/{show.id}"))
    show.dee.send(Server.whispers.send(show.id, "Places!"))
    ann.press("right")
    ann.press_in("Whisper", "c")
    ann.type("Whisper", "I'll take C1")
    ann.click("Send")
    said: List<Text> = ["Ann", "I'll take C1", "Dee", "Places!"]
    expect becomes_true(2s, () => bo.texts(css(".whispers b, .whispers p")) == said)
    expect ann.value("Whisper") == "" and tracks_of(show) == ["A1", "E1"]
  })
}

test "an actor who is still typing when the curtain rises takes no step" with test_tabs {
  play(() => {
    show = troupe()
    tab = show.ann.open_tab("/shows/{show.id}")
    tab.type("Whisper", "Mind th")
    show.dee.send(Server.runs.start(show.id))
    wait(1s)
    tab.press("e")
    wait(3s)
    for key in ["s", "c", "e", "n", "e", "r", "y"] { tab.press(key) }
    expect tracks_of(show) == ["A1", "E1"]
  })
}

test "only the latest hundred whispers are shown" {
  play(() => {
    Troupe { id, ann, .. } = troupe()
    for number in 1..=101 { ann.send(Server.whispers.send(id, "{number}")) }
    shown = ann.send(Server.whispers.recent(id))
    expect shown.size == 100 and shown[0].text == "101" and shown[99].text == "2"
  })
}
