import test_tabs { css }
import server/scenarios
import ../share/scene { duet }
import ./account { joined }
import ./main { play }
import ./reading { squares_with }

with scenarios

test "a director starts a show, which has a scene of the size that they asked for" with test_tabs {
  play(() => {
    tab = joined("Dee").open_tab("/")
    expect tab.is_visible("The stage is dark")
    tab.type("Title", "Dusk")
    tab.type("Actors, besides you", "3")
    tab.type("Difficulty", "Tricky")
    tab.click("Start the show")
    expect tab.count(css(".square")) == 30 and tab.count(css(".actor")) == 3
    tab.click("The Late Shadow")
    expect tab.texts(css(".poster p")) == ["You direct · 4 cues"]
  })
}

test "the stage shows the scenery, and the marks of the cue that's chosen" with test_tabs {
  play(() => {
    dee = joined("Dee")
    tab = dee.open_tab("/shows/{dee.send(Server.shows.create("Dusk", duet()))}")
    expect tab.texts(css(".cue b")) == ["Meet", "Bow"]
    expect squares_with(tab, "scenery") == "C2" and squares_with(tab, "mark") == "A1 C1 D2"
    tab.click(css(".cue b", text: "Bow"))
    expect squares_with(tab, "mark") == "C1 B2 E2"
  })
}

test "a stranger can't list a show or open it" {
  play(() => {
    (id, mal) = (joined("Dee").send(Server.shows.create("Dusk", duet())), joined("Mal"))
    expect mal.send(Server.shows.mine()).is_empty()
    expect mal.send(Server.shows.playbill(id)) fails e and e.kind is :not_found
  })
}
