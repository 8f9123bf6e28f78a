// People who share a name, in one show.
import test_tabs { css }
import server/scenarios
import ./account { joined_as }
import ./company { admit, Troupe, troupe }
import ./main { play }
import ./whispers

with scenarios

test "the director's namesake is numbered, even once she has left" with test_tabs {
  play(() => {
    Troupe { id, dee, ann, .. } = troupe()
    namesake = admit(dee, id, joined_as("dee2", "Dee"))
    namesake.send(Server.whispers.send(id, "Go left"))
    dee.send(Server.whispers.send(id, "Go right"))
    said: List<Text> = ["Dee", "Go right", "Dee (2)", "Go left"]
    for person in [copy dee, copy ann, copy namesake] {
      tab = person.open_tab("/shows/{id}")
      expect tab.texts(css(".whispers b, .whispers p")) == said
      tab.click("Company")
      expect tab.texts(css(".cast b")) == ["Ann", "Bo", "Dee (2)"]
    }

    own_tab = namesake.open_tab("/shows/{id}")
    expect own_tab.texts(css("[aria-label='Your account'] .wide-only")) == ["Dee"]
    namesake.send(Server.company.leave(id))
    expect ann.open_tab("/shows/{id}").texts(css(".whispers b, .whispers p")) == said
  })
}
