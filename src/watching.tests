// What the stage shows as a run goes on, from the director's seat.
import test_tabs { css }
import server/scenarios { becomes_true, wait }
import ../share/samples { cue_of, duet, up_to_the_bow, winning_steps }
import ../share/scene { Scene }
import ../share/square { at, squares }
import ./account { joined }
import ./company
import ./helpers { cast_in, drawing, on_stage, perform, revise, tracks_of, troupe }
import ./main { play }
import ./pencil
import ./reading { book_status, figures, score_card, squares_with }
import ./runs
import ./shows

with scenarios

test "the curtain rises for everyone when the director raises it" with test_tabs {
  play(() => {
    show = troupe()
    (desk, wings) = (show.dee.open_tab("/shows/{show.id}"), show.ann.open_tab("/shows/{show.id}"))
    expect wings.is_visible("Waiting for Dee to raise it.")
      and not wings.is_visible("Raise the curtain")
    desk.click("Raise the curtain")
    expect becomes_true(2s, () => wings.is_visible("Beat 0"))
    expect figures(wings, "actor") == "Ann on A1, Bo on E1" and figures(wings, "shadow") == ""
    expect desk.is_visible("Waiting for Ann, Bo") and not wings.is_visible("Stop the run")
  })
}

test "shadows trail by two beats, and the stage shows where they fall next" with test_tabs {
  play(() => {
    show = on_stage()
    perform(show, "B1 E2  C1 D2  D1 D3  E1")
    tab = show.dee.open_tab("/shows/{show.id}")
    expect figures(tab, "actor") == "Ann on D1, Bo on D3"
    expect figures(tab, "shadow") == "Ann's shadow on B1, Bo's shadow on E2"
    expect figures(tab, "next_shadow") == "Ann's next shadow on C1, Bo's next shadow on D2"
    expect tab.texts(css(".call .badge")) == ["Claimed E1", "Thinking"]
    expect tab.is_visible("Waiting for Bo") and squares_with(tab, "mark") == "C1 B2 E2"

    tab.click("Look at beat 2")
    expect figures(tab, "shadow") == "Ann's shadow on A1, Bo's shadow on E1"
    expect squares_with(tab, "filled") == "A1 C1 D2"
  })
}

test "each cue lights up as it's played, and the hits are counted" with test_tabs {
  play(() => {
    show = on_stage()
    tab = show.dee.open_tab("/shows/{show.id}")
    perform(show, "B1 E2  C1 D2")
    expect becomes_true(2s, () => squares_with(tab, "filled") == "A1 C1 D2")
    expect score_card(tab) == ["1 of 2 hit", "Hit", "1/3 planned"]
    wait(3s)
    expect squares_with(tab, "mark") == "C1 B2 E2" and squares_with(tab, "filled") == ""

    perform(show, "B1 E2  A1 E2")
    expect becomes_true(2s, () => tab.is_visible("The company hit 1 of 2 cues."))
    expect score_card(tab) == ["1 of 2 hit", "Hit", "Missed"] and tab.is_visible("Warm applause")
    expect tab.texts(css(".beat.hit")) == ["2"] and tab.texts(css(".beat.missed")) == ["4"]
    wait(1s)
    tab.click("Run it again")
    expect score_card(tab) == ["0 of 2 hit", "1/3 planned", "0/3 planned"]
  })
}

test "a run that hits no cue gets a cough, no roses and no book" with test_tabs {
  play(() => {
    show = on_stage()
    for beat in 1..=4 { show.dee.send(Server.runs.call_beat(show.id, 1, beat)) }
    tab = show.dee.open_tab("/shows/{show.id}")
    expect tab.is_visible("A cough from the back row")
    expect tab.is_visible("The company hit 0 of 2 cues.")
    expect book_status(tab) == "No prompt book yet" and tab.count(css(".roses")) == 0
    tab.click("Runs")
    expect tab.texts(css("tbody .badge")) == ["Finished"]
  })
}

test "a winning run has roses just on its last beat, and so does its replay" with test_tabs {
  play(() => {
    show = on_stage()
    perform(show, winning_steps)
    tab = show.ann.open_tab("/shows/{show.id}{each("", "/runs/1")}")
    expect tab.count(css(".roses")) == 1
    tab.click("Look at beat 2")
    expect tab.count(css(".roses")) == 0
    tab.click("Look at beat 4")
    expect tab.count(css(".roses")) == 1
  })
}

test "a run gets its curtain call, though the director has already set the next scene"
    with test_tabs {
  play(() => {
    show = on_stage()
    tab = show.ann.open_tab("/shows/{show.id}")
    revise(show.dee, show.id, it => { it.columns = 6 })
    perform(show, winning_steps)
    expect becomes_true(2s, () => tab.is_visible("The company hit 2 of 2 cues."))
  })
}

type Finale = last_step | called_beat | stop | departure

test "whoever is watching sees how a run ended, and can then turn to the next scene"
    with test_tabs {
  play(() => {
    show = on_stage()
    tabs = [show.dee.open_tab("/shows/{show.id}"), show.ann.open_tab("/shows/{show.id}")]
    perform(show, up_to_the_bow)
    is_revised = each(true, false)
    if is_revised {
      revise(show.dee, show.id, it => { it.columns = 6 })
    }

    match each(Finale.all) {
      :last_step => perform(show, "A1 E2")
      :called_beat => show.dee.send(Server.runs.call_beat(show.id, 1, 4))
      :stop => show.dee.send(Server.runs.stop(show.id, 1))
      :departure => show.bo.send(Server.company.leave(show.id))
    }

    wait(10s)
    for tab in tabs {
      expect tab.is_visible("The company hit 1 of 2 cues.") and tab.count(css(".square")) == 15
      if not is_revised { continue }
      expect not tab.is_visible("Run it again")
      tab.click("See the next scene")
      expect tab.is_visible("The curtain is down") and tab.count(css(".square")) == 18
    }
  })
}

test "pencilled routes are previewed, count for nothing yet, and warn of a collision"
    with test_tabs {
  play(() => {
    show = on_stage()
    show.ann.send(drawing(show, "A1 B1 C1 D1"))
    show.bo.send(drawing(show, "E1 E2 D2 D1"))
    tab = show.dee.open_tab("/shows/{show.id}")
    expect score_card(tab) == ["0 of 2 hit", "3/3 planned", "1/3 planned"]
    expect tab.is_visible("Ann and Bo would collide at D1 on beat 3.")
    expect tab.attribute(css(".costume-1 polyline"), "points") == "458,58 458,158 358,158 358,58"
    tab.click("Look at beat 2")
    expect tab.is_visible("Preview of beat 2")
      and figures(tab, "pencilled") == "Ann on C1, Bo on D2"
    tab.click("Look at beat 4")
    expect figures(tab, "shadow") == "Ann's shadow on C1, Bo's shadow on D2"
  })
}

test "four actors each have their shadow previewed, and are warned of a ring" with test_tabs {
  play(() => {
    dee = joined("Dee")
    quartet = Scene {
      ..duet(),
      entrances: squares("A1 C1 B3 A3"),
      cues: [cue_of("Reel", 4, "B1 A3")],
    }

    id = dee.send(Server.shows.create("Dusk", quartet))
    cast = ["Ann", "Bo", "Cy", "Ed"].map(name => cast_in(dee, id, name))
    dee.send(Server.runs.start(id))
    for actor, route in ["A1 A1 B1", "C1 B1 B2", "B3 B2 A2", "A3 A2 A1"] {
      cast[actor].send(Server.pencil.draw(id, 1, squares(route)))
    }

    cast[2].send(Server.runs.step(id, 1, 1, at("B2")))
    tab = dee.open_tab("/shows/{id}")
    expect tab.texts(css(".alert"))
      == ["Ann, Bo, Cy and Ed would be waiting for each other on beat 2."]
    expect score_card(tab) == ["0 of 1 hit", "1/2 planned"]
    tab.click("Look at beat 1")
    expect figures(tab, "actor") == "Cy on B2"
    expect figures(tab, "pencilled") == "Ann on A1, Bo on B1, Ed on A2"
    tab.click("Look at beat 4")
    expect figures(tab, "shadow")
      == "Ann's shadow on B1, Bo's shadow on B2, Cy's shadow on A2, Ed's shadow on A1"

    cast[3].send(Server.pencil.draw(id, 1, squares("A3 A2 A3")))
    expect becomes_true(2s, () => tab.count(css(".alert")) == 0)
    expect score_card(tab) == ["0 of 1 hit", "2/2 planned"]
  })
}

test "a ring or a swap names all who would be stuck, and isn't called a collision" with test_tabs {
  play(() => {
    dee = joined("Dee")
    bare = Scene {
      columns: 3,
      rows: 3,
      scenery: [],
      entrances: squares("A1 B1 B2 A2"),
      cues: [cue_of("Reel", 2, "C3")],
    }

    id = dee.send(Server.shows.create("Dusk", bare))
    cast = ["Ann", "Bo", "Cy", "Ed"].map(name => cast_in(dee, id, name))
    dee.send(Server.runs.start(id))
    tab = dee.open_tab("/shows/{id}")
    for (actor, route, warning) in [
      (0, "A1 B1", "Ann and Bo would collide at B1 on beat 1."),
      (1, "B1 A1", "Ann and Bo would be waiting for each other on beat 1."),
      (2, "B2 A2", "Cy and Ed would collide at A2 on beat 1."),
      (3, "A2 B2", "Ann, Bo, Cy and Ed would be waiting for each other on beat 1."),
      (1, "B1 B2", "Bo and Ed would collide at B2 on beat 1."),
      (3, "A2 A1", "Ann, Bo, Cy and Ed would be waiting for each other on beat 1."),
    ] {
      cast[actor].send(Server.pencil.draw(id, 1, squares(route)))
      wait(2s)
      expect tab.texts(css(".alert")) == [Text(warning)]
    }
  })
}

test "a director who is slow to confirm doesn't call the following beat" with test_tabs {
  play(() => {
    show = on_stage()
    tab = show.dee.open_tab("/shows/{show.id}")
    tab.click("Call beat 1")
    perform(show, "B1 E2")
    wait(2s)
    tab.click("Call it")
    expect tab.is_visible("Beat 1 has already been played.")
    tab.click("Call beat 2")
    tab.click("Call it")
    expect tracks_of(show) == ["A1, B1, B1", "E1, E2, E2"]

    tab.click("Stop the run")
    tab.click("Stop it")
    expect tab.is_visible("The run was stopped")
    expect score_card(tab) == ["0 of 2 hit", "Missed", "Not played"]
  })
}
