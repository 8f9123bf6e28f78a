// Taking steps through the page.
import test_tabs { BrowserTab, css }
import server/scenarios { becomes_true, wait }
import ./helpers { cast_in, on_stage, perform, stepping, tracks_of, Troupe }
import ./main { play }
import ./reading { figures, pick, score_card, squares_with, type_blindly }

with scenarios

fn anns_tab(show: Troupe) -> BrowserTab { show.ann.open_tab("/shows/{show.id}") }
fn bos_tab(show: Troupe) -> BrowserTab { show.bo.open_tab("/shows/{show.id}") }

test "two actors pencil their routes, commit them beat by beat, and hit every cue" with test_tabs {
  play(() => {
    show = on_stage()
    (ann, bo) = (anns_tab(show), bos_tab(show))
    expect squares_with(ann, "offered") == "B1 A2" and ann.is_disabled("Commit")
    pick(ann, "B1 C1 B1 B2")
    expect ann.has_text(css(".panel"), "Your shadow will fall on B1 on beat 3.")
    pick(bo, "E2 D2 E2")
    bo.click("Stand still")
    expect figures(bo, "shadow") == "Ann's shadow on C1, Bo's shadow on D2"
    expect score_card(bo) == ["0 of 2 hit", "3/3 planned", "3/3 planned"]

    for (anns, bos) in [("B1", "E2"), ("C1", "D2"), ("B1", "E2"), ("B2", "E2")] {
      wait(2s)
      ann.click("Commit {anns}")
      expect ann.is_visible("You've claimed {anns}") and ann.is_disabled(css(".panel .primary"))
      bo.click("Commit {bos}")
    }

    expect becomes_true(2s, () => ann.is_visible("A standing ovation!"))
    expect score_card(ann) == ["2 of 2 hit", "Hit", "Hit"]
  })
}

test "the keys pencil, rub out and commit, but can't rub out a committed step" with test_tabs {
  play(() => {
    show = on_stage()
    tab = anns_tab(show)
    for key in ["right", "backspace", "down", "s", "right"] { tab.press(key) }
    expect figures(tab, "pencilled") == "Ann on B2, Bo on E1"
      and tab.is_visible("Preview of beat 3")
    tab.press("ctrl+enter")
    expect tab.texts(css(".route .claimed text")) == ["1"]
    for key in ["backspace", "backspace", "backspace"] { tab.press(key) }
    expect tracks_of(show) == ["A1, A2", "E1"] and tab.is_disabled("Rub out")
  })
}

test "a square that can't be reached is explained, and another first step starts over"
    with test_tabs {
  play(() => {
    tab = anns_tab(on_stage())
    pick(tab, "B1 C2 E3")
    expect tab.has_text(css(".toasts"), "There's no room to stand on C2.")
    expect tab.has_text(css(".toasts"), "E3 is too far.") and tab.is_enabled("Commit B1")
    pick(tab, "A2")
    expect tab.is_enabled("Commit A2")
  })
}

test "a route ends at the last cue, and no shadow is promised for after it" with test_tabs {
  play(() => {
    show = on_stage()
    tab = anns_tab(show)
    pick(tab, "B1 C1 B1 B2 A2")
    expect tab.has_text(css(".toasts"), "Your route already reaches the last cue.")
    expect tab.texts(css(".route text")) == ["1", "2", "3", "4"]

    perform(show, "B1 E2")
    wait(2s)
    expect tab.is_visible("Committing it is final. Your shadow will fall on C1 on beat 4.")
    perform(show, "C1 D2")
    wait(2s)
    expect tab.texts(css(".panel small")) == ["Committing it is final."]
  })
}

test "an actor whose square is claimed under them is told, and can go elsewhere" with test_tabs {
  play(() => {
    show = on_stage()
    perform(show, "B1 D1")
    (ann, bo) = (anns_tab(show), bos_tab(show))
    pick(ann, "C1")
    pick(bo, "C1")
    wait(2s)
    bo.set_network(:late_request(1s))
    bo.click("Commit C1")
    ann.click("Commit C1")
    bo.set_network(:ok)
    wait(5s)
    expect bo.has_text(css(".panel"), "Ann has just claimed C1.") and bo.is_disabled("Commit C1")
    pick(bo, "D2")
    bo.click("Commit D2")
    expect tracks_of(show) == ["A1, B1, C1", "E1, D1, D2"]
    expect not bo.has_text(css("body"), "has just claimed")
  })
}

test "one press commits one step, whatever the network does" with test_tabs {
  play(() => {
    show = on_stage()
    show.bo.send(stepping(show, 1, "E2"))
    tab = anns_tab(show)
    pick(tab, "B1 C1")
    tab.set_network(each(:lost_request(1), :lost_reply(1), :repeat(5s)))
    tab.click("Commit B1")
    wait(45s)
    expect tracks_of(show) == ["A1, B1", "E1, E2"] and tab.is_enabled("Commit C1")
  })
}

test "a double click doesn't commit the following beat too" with test_tabs {
  play(() => {
    show = on_stage()
    show.bo.send(stepping(show, 1, "E2"))
    tab = anns_tab(show)
    pick(tab, "B1 C1")
    tab.double_click("Commit B1")
    wait(2s)
    expect tracks_of(show) == ["A1, B1", "E1, E2"]
  })
}

test "a bounce of the commit key doesn't commit the following beat too" with test_tabs {
  play(() => {
    show = on_stage()
    show.bo.send(stepping(show, 1, "E2"))
    tab = anns_tab(show)
    pick(tab, "B1 C1")
    tab.press("ctrl+enter")
    tab.press("ctrl+enter")
    wait(2s)
    expect tracks_of(show) == ["A1, B1", "E1, E2"]
  })
}

test "the commit key takes one step from a square, and none from among the whispers"
    with test_tabs {
  play(() => {
    show = on_stage()
    (ann, bo, key) = (anns_tab(show), bos_tab(show), each("ctrl+enter", "meta+enter"))
    pick(ann, "B1")
    for target in ["Whisper", "Send", css(".whispers")] { ann.press_in(target, key) }
    expect tracks_of(show) == ["A1", "E1"]
    ann.press_in(css("[data-square=B1]"), key)
    expect tracks_of(show) == ["A1, B1", "E1"] and ann.texts(css(".route text")) == ["1"]

    pick(bo, "E2 D2")
    for _ in 0..2 { bo.press(key) }
    wait(2s)
    expect tracks_of(show) == ["A1, B1", "E1, E2"]
    expect bo.texts(css(".route text")) == ["2"] and bo.is_enabled("Commit D2")
  })
}

test "the list of keys ends with the one for Commit" with test_tabs {
  play(() => {
    tab = anns_tab(on_stage())
    tab.click("Keys")
    expect tab.texts(css("kbd:has(kbd)")) == ["↑", "↓", "←", "→", "S", "Backspace", "Ctrl Enter"]
  })
}

type Gesture = click | tap | enter | space | shortcut

fn commit_by(tab: BrowserTab, gesture: Gesture) {
  button = css(".panel .primary")
  match gesture {
    :click => tab.click(button)
    :tap => tab.tap(button)
    :enter => tab.press_in(button, "enter")
    :space => tab.press_in(button, "space")
    :shortcut => tab.press("ctrl+enter")
  }
}

test "however an actor commits, two presses take two steps only if they pause between"
    with test_tabs {
  set_time_limit(2m)
  play(() => {
    show = on_stage()
    show.bo.send(stepping(show, 1, "E2"))
    tab = anns_tab(show)
    pick(tab, "B1 C1")
    (first, second) = (each(Gesture.all), each(Gesture.all))
    commit_by(tab, first)
    commit_by(tab, second)
    wait(1s)
    expect tracks_of(show) == ["A1, B1", "E1, E2"]
    commit_by(tab, second)
    expect tracks_of(show) == ["A1, B1, C1", "E1, E2"]
  })
}

test "pencilling shows at once on a slow connection, and lasts through a reload" with test_tabs {
  play(() => {
    tab = anns_tab(on_stage())
    tab.set_network(:late_request(1s))
    pick(tab, "A2 A3 B3")
    expect figures(tab, "pencilled") == "Ann on B3, Bo on E1"
    tab.set_network(:ok)
    wait(5s)
    tab.reload()
    expect tab.texts(css(".route text")) == ["1", "2", "3"]
  })
}

test "a latecomer watches, and has nothing to press" with test_tabs {
  play(() => {
    show = on_stage()
    tab = cast_in(show.dee, show.id, "Cy").open_tab("/shows/{show.id}")
    expect tab.is_visible("You're in the next run") and tab.count(css(".panel button")) == 0
  })
}

test "the actor whose step plays a cue sees it light up too" with test_tabs {
  play(() => {
    show = on_stage()
    perform(show, "B1 E2  C1")
    tab = bos_tab(show)
    pick(tab, "D2")
    tab.click("Commit D2")
    wait(1s)
    expect tab.is_visible("Beat 2") and squares_with(tab, "filled") == "A1 C1 D2"
  })
}

// ## Stray typing

test "a whisper that misses its box commits no step" with test_tabs {
  play(() => {
    show = on_stage()
    (ann, bo) = (anns_tab(show), bos_tab(show))
    heading = css("h2", text: "Stage whispers")
    pick(ann, "B1")
    ann.click(heading)
    type_blindly(ann, "can we")
    ann.reload()
    type_blindly(ann, "can we")
    ann.focus(css("[data-square=B1]"))
    type_blindly(ann, "can we")
    bo.click(heading)
    type_blindly(bo, "one sec")
    expect tracks_of(show) == ["A1", "E1"]
    expect ann.is_enabled("Commit B1") and bo.is_enabled("Commit E1")
  })
}

test "no letter, digit or punctuation commits a step, wherever the focus is" with test_tabs {
  set_time_limit(2m)
  play(() => {
    show = on_stage()
    tab = anns_tab(show)
    pick(tab, "B1")
    tab.reload()  // Now nothing has the focus.
    focused = each(
      "",
      css("[data-square=B1]"),
      css(".panel"),
      "Commit B1",
      "Rub out",
      "Look at beat 2",
      "Keys",
      css(".whispers"),
      "Whisper",
    )
    if focused != "" { tab.focus(focused) }
    for key in u8('!')..=u8('~') { tab.press("{Char(key)}") }
    type_blindly(tab, "çсבم٣")
    expect tracks_of(show) == ["A1", "E1"] and tab.is_enabled("Commit B1")
  })
}
