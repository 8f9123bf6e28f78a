// Setting a scene through the page.
import test_tabs { css }
import server/scenarios { wait }
import ../share/samples { cue_of, duet }
import ../share/scene { Columns, Scene }
import ../share/square { squares }
import ./account { joined }
import ./helpers { cast_in, on_stage, saved_scene, troupe }
import ./main { play }
import ./reading { book_status, pick, squares_with }
import ./runs
import ./shows

with scenarios

test "a director resizes the stage, dresses it and rewrites its cues" with test_tabs {
  play(() => {
    show = troupe()
    tab = show.dee.open_tab("/shows/{show.id}/scene")
    tab.type("Columns", "4")
    tab.click("Remove this cue")
    tab.click("Add a cue")
    tab.type("Cue name", "Exit")
    tab.type("On beat", "7")
    pick(tab, "A3 B3 C3 B3")
    tab.click("Entrances")
    pick(tab, "D1")
    tab.click("Scenery")
    pick(tab, "B2 C2")
    tab.click(css(".cue b", text: "Meet"))
    expect tab.value("Cue name") == "Meet" and tab.value("On beat") == "2"
    tab.click("Save the scene")
    expect saved_scene(show.ann, show.id) == Scene {
      columns: 4,
      rows: 3,
      scenery: squares("B2"),
      entrances: squares("A1 D1"),
      cues: [cue_of("Meet", 2, "A1 C1 D2"), cue_of("Exit", 7, "A3 C3")],
    }
  })
}

test "growing the stage brings back what shrinking hid, even after a reload" with test_tabs {
  play(() => {
    show = troupe()
    tab = show.dee.open_tab("/shows/{show.id}/scene")
    tab.type("Columns", "3")
    wait(2s)
    if each(false, true) { tab.reload() }
    wait(2s)
    expect tab.value("Columns") == "3" and squares_with(tab, "mark") == "C1 B2"
    tab.type("Columns", "5")
    tab.click("Save the scene")
    expect tab.address() == "/shows/{show.id}" and saved_scene(show.ann, show.id) == duet()
  })
}

test "saving keeps just what's on the stage, and nothing comes back afterward" with test_tabs {
  play(() => {
    show = troupe()
    tab = show.dee.open_tab("/shows/{show.id}")
    for columns in [Columns(3), Columns(5)] {
      tab.click("Scene")
      tab.type("Columns", "{columns}")
      wait(2s)
      tab.click("Save the scene")
      expect saved_scene(show.ann, show.id) == Scene {
        ..duet(),
        columns,
        entrances: squares("A1"),
        cues: [cue_of("Bow", 4, "C1 B2"), cue_of("Meet", 2, "A1 C1")],
      }
    }
  })
}

test "a save that's refused keeps what's hidden" with test_tabs {
  play(() => {
    show = troupe()
    tab = show.dee.open_tab("/shows/{show.id}/scene")
    pick(tab, "C1 B2")
    tab.type("Columns", "3")
    tab.click("Save the scene")
    expect tab.is_visible("“Bow” needs at least one mark.")
    tab.type("Columns", "5")
    expect squares_with(tab, "mark") == "E2" and tab.count(css(".actor")) == 2
  })
}

test "what's hidden goes at a save or at Cancel, though nothing else has changed" with test_tabs {
  play(() => {
    show = troupe()
    tab = show.dee.open_tab("/shows/{show.id}/scene")
    tab.type("Rows", "4")
    pick(tab, "A4")
    tab.type("Rows", "3")
    wait(2s)
    tab.click(each("Save the scene", "Cancel"))
    tab.click("Scene")
    wait(2s)
    tab.type("Rows", "4")
    expect squares_with(tab, "mark") == "C1 B2 E2" and saved_scene(show.ann, show.id) == duet()
  })
}

type Detour = reload | link | back | closed_tab

test "a scene that's half set is still there after a detour, and can be saved" with test_tabs {
  play(() => {
    show = troupe()
    var tab = show.dee.open_tab("/shows/{show.id}/scene")
    tab.type("Columns", "6")
    tab.click("Add a cue")
    tab.type("Cue name", "Exit")
    pick(tab, "F3")
    tab.click("Scenery")
    pick(tab, "A3")
    wait(2s)
    match each(Detour.all) {
      :reload => tab.reload()
      :link => for screen in ["Company", "Scene"] { tab.click(screen) }
      :back => {
        tab.click("Rehearse")
        tab.back()
      }
      :closed_tab => {
        tab.close()
        tab = show.dee.open_tab("/shows/{show.id}/scene")
      }
    }

    wait(2s)
    tab.click("Save the scene")
    expect saved_scene(show.ann, show.id) == Scene {
      ..duet(),
      columns: 6,
      scenery: squares("C2 A3"),
      cues: duet().cues + [cue_of("Exit", 7, "F3")],
    }
  })
}

test "Cancel drops a scene that's half set" with test_tabs {
  play(() => {
    show = troupe()
    tab = show.dee.open_tab("/shows/{show.id}/scene")
    tab.click("Scenery")
    pick(tab, "A3")
    wait(2s)
    tab.click("Cancel")
    tab.click("Scene")
    expect squares_with(tab, "scenery") == "C2" and saved_scene(show.ann, show.id) == duet()
  })
}

test "dropping a draft puts the stage's size back" with test_tabs {
  play(() => {
    show = troupe()
    tab = show.dee.open_tab("/shows/{show.id}/scene")
    tab.type("Columns", "3")
    wait(2s)
    tab.reload()
    for button in each("Discard", "Cancel Scene").words() {
      wait(2s)
      tab.click(button)
    }

    wait(2s)
    expect tab.value("Columns") == "5" and tab.count(css(".square")) == 15
  })
}

test "the editor warns of a mark that's out of reach, and won't save a cue with none"
    with test_tabs {
  play(() => {
    show = troupe()
    tab = show.dee.open_tab("/shows/{show.id}/scene")
    tab.click(css(".cue b", text: "Meet"))
    pick(tab, "C3")
    expect tab.is_visible("Nobody can reach C3 by beat 2.")
    tab.click("Add a cue")
    tab.click("Save the scene")
    expect tab.is_visible("“A new cue” needs at least one mark.")
      and saved_scene(show.ann, show.id) == duet()
  })
}

test "an improvised scene fits the cast, and takes the last run's place on the stage"
    with test_tabs {
  play(() => {
    show = on_stage()
    show.dee.send(Server.runs.stop(show.id, 1))
    _ = cast_in(show.dee, show.id, "Cy")
    tab = show.dee.open_tab("/shows/{show.id}")
    tab.click("Scene")
    tab.click("Fiendish")
    tab.click("Save the scene")
    expect saved_scene(show.ann, show.id).entrances.size == 3
      and tab.is_visible("Every part is cast.")
  })
}

test "with no cast, a scene is improvised for as many actors as there are entrances"
    with test_tabs {
  play(() => {
    dee = joined("Dee")
    id = dee.send(Server.shows.create("Dusk", Scene { ..duet(), entrances: squares("A1 E1 A3") }))
    tab = dee.open_tab("/shows/{id}/scene")
    tab.click("Tricky")
    tab.click("Save the scene")
    expect tab.address() == "/shows/{id}" and book_status(tab) == "Can be won with 3 actors"
    expect tab.count(css(".square")) == 30 and tab.count(css(".cue")) == 4
  })
}
