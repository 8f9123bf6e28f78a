import test_tabs { BrowserTab, css }
import server/scenarios { becomes_true, wait }
import ../share/samples { winning_steps }
import ./company
import ./helpers { cast_in, on_stage, perform, revise, tracks_of, Troupe, troupe }
import ./main { play }
import ./reading { pick, type_blindly }
import ./runs

with scenarios

test "whispers reach the company in order, and typing one takes no step" with test_tabs {
  play(() => {
    show = on_stage()
    (ann, bo) = (show.ann.open_tab("/shows/{show.id}"), show.bo.open_tab("/shows/{show.id}"))
    show.dee.send(Server.whispers.send(show.id, "Places!"))
    ann.press("right")
    ann.press_in("Whisper", "ctrl+enter")
    ann.type("Whisper", "I'll take C1")
    ann.click("Send")
    said: List<Text> = ["Ann", "I'll take C1", "Dee", "Places!"]
    expect becomes_true(2s, () => bo.texts(css(".whispers b, .whispers p")) == said)
    expect ann.value("Whisper") == "" and tracks_of(show) == ["A1", "E1"]
  })
}

test "an actor who is still typing when the curtain rises takes no step" with test_tabs {
  play(() => {
    show = troupe()
    tab = show.ann.open_tab("/shows/{show.id}")
    tab.type("Whisper", "Mind th")
    show.dee.send(Server.runs.start(show.id))
    wait(1s)
    tab.press("e")
    wait(3s)

    // On the stage, S would pencil a step, and then Ctrl+Enter would commit it.
    type_blindly(tab, " scenery")
    expect tab.count(css(".route text")) == 0 and tab.value("Whisper") == "Mind the scenery"
    tab.press("ctrl+enter")
    expect tracks_of(show) == ["A1", "E1"]
  })
}

fn is_still_typing(tab: BrowserTab) -> Bool {
  wait(3s)
  tab.value("Whisper") == "Mind the" and tab.is_focused("Whisper")
}

test "nothing that happens to a show interrupts someone who is typing a whisper" with test_tabs {
  play(() => {
    show = troupe()
    Troupe { id, dee, ann, bo } = show
    tab = (if each(true, false) { ann } else { dee }).open_tab("/shows/{id}")
    tab.type("Whisper", "Mind the")

    dee.send(Server.runs.start(id))
    expect is_still_typing(tab)
    perform(show, winning_steps)
    expect is_still_typing(tab)
    dee.send(Server.runs.start(id))
    expect is_still_typing(tab)
    _ = cast_in(dee, id, "Cy")
    dee.send(Server.runs.call_beat(id, 2, 1))
    bo.send(Server.whispers.send(id, "Goodbye"))
    expect is_still_typing(tab)
    bo.send(Server.company.leave(id))
    expect is_still_typing(tab)
    revise(dee, id, it => { it.columns = 6 })
    expect is_still_typing(tab)
  })
}

test "no key that's pressed among the whispers moves an actor" with test_tabs {
  play(() => {
    show = on_stage()
    tab = show.ann.open_tab("/shows/{show.id}")
    pick(tab, "B1")  // so that there's a step to rub out or commit
    for target in [css(".whispers"), "Whisper", "Send"] {
      for key in ["down", "right", "up", "left", "backspace", "s", "ctrl+enter"] {
        tab.press_in(target, key)
        expect tab.texts(css(".route text")) == ["1"] and tab.is_enabled("Commit B1")
      }
    }

    expect tracks_of(show) == ["A1", "E1"]
  })
}
