// People who share a name, in one show.
import test_tabs { BrowserTab, css }
import unicode
import server/scenarios { TestClient, wait }
import ../share/samples { duet }
import ../share/scene { Scene }
import ../share/square { at, squares }
import ./account { joined, joined_as }
import ./company
import ./helpers { admit, cast_of, Troupe, troupe }
import ./history
import ./main { play }
import ./reading { figures }
import ./runs
import ./shows
import ./whispers

with scenarios

fn marked_whispers(tab: BrowserTab) -> List<Text> {
  tab.texts(css(".whispers > :has([role=img][aria-label=Director]) p"))
}

test "the director's namesake is numbered, even once she has left" with test_tabs {
  play(() => {
    Troupe { id, dee, ann, .. } = troupe()
    namesake = admit(dee, id, joined_as("dee2", "Dee"))
    namesake.send(Server.whispers.send(id, "Go left"))
    dee.send(Server.whispers.send(id, "Go right"))
    said: List<Text> = ["Dee", "Go right", "Dee (2)", "Go left"]
    for person in [copy dee, copy ann, copy namesake] {
      tab = person.open_tab("/shows/{id}")
      expect tab.texts(css(".whispers b, .whispers p")) == said
      expect marked_whispers(tab) == ["Go right"]
      tab.click("Company")
      expect tab.texts(css(".cast b")) == ["Ann", "Bo", "Dee (2)"]
    }

    own_tab = namesake.open_tab("/shows/{id}")
    expect own_tab.texts(css("[aria-label='Your account'] .wide-only")) == ["Dee"]
    namesake.send(Server.company.leave(id))
    expect ann.open_tab("/shows/{id}").texts(css(".whispers b, .whispers p")) == said
  })
}

test "a name that looks like the director's doesn't get their mark" with test_tabs {
  play(() => {
    Troupe { id, dee, ann, .. } = troupe()
    impostor = admit(dee, id, joined_as("mal", each("Director Dee", "D\u{435}e")))
    impostor.send(Server.whispers.send(id, "Go left"))
    dee.send(Server.whispers.send(id, "Go right"))
    expect marked_whispers(ann.open_tab("/shows/{id}")) == ["Go right"]
  })
}

test "two Sams are told apart, and from someone who is really named Sam (2)" with test_tabs {
  play(() => {
    dee = joined("Dee")
    id = dee.send(Server.shows.create("Dusk", Scene { ..duet(), entrances: squares("A1 B1") }))
    sams = ["sam1", "sam2"].map(login => admit(dee, id, joined_as(login, "Sam")))
    dee.send(Server.runs.start(id))
    tab = dee.open_tab("/shows/{id}")
    expect tab.is_visible("Waiting for Sam, Sam (2)")
    for beat in 1..=2 { dee.send(Server.runs.call_beat(id, 1, beat)) }
    wait(3s)
    for drawn in [".actor text", ".shadow text", ".next_shadow text", ".call .costume"] {
      expect tab.texts(css(drawn)) == ["S", "S2"]
    }

    expect sams[0].send(Server.runs.step(id, 1, 3, at("B1"))) fails e
      and e.message.starts_with("Sam (2) is still on B1")

    _ = admit(dee, id, joined_as("sam3", "Sam (2)"))
    _ = admit(dee, id, joined_as("sam4", "Sam\u{200b}"))
    _ = admit(dee, id, joined_as("sam5", "sam"))
    tab.click("Company")
    expect tab.texts(css(".cast b")) == ["Sam", "Sam (2)", "Sam (2) (2)", "Sam (3)", "sam"]
    expect tab.texts(css(".costume")) == ["S", "S2", "S3", "S4", "S5"]
    tab.visit("/shows/{id}/runs/1")
    expect tab.texts(css(".costume")) == ["S", "S2"]
  })
}

test "a former actor's name is free again once their last whisper is pushed out" {
  play(() => {
    Troupe { id, dee, ann, .. } = troupe()
    ann.send(Server.whispers.send(id, "Goodbye"))
    ann.send(Server.company.leave(id))
    _ = admit(dee, id, joined_as("ann2", "Ann"))
    for _ in 0..99 { dee.send(Server.whispers.send(id, "Places!")) }
    expect cast_of(dee, id) == ["Bo", "Ann (2)"]
    dee.send(Server.whispers.send(id, "Places!"))
    expect cast_of(dee, id) == ["Bo", "Ann"]
  })
}

test "no understudy has an actor's name" with test_tabs {
  play(() => {
    dee = joined("Dee")
    id = dee.send(Server.shows.create("Dusk", duet()))
    tab = admit(dee, id, joined("Puck")).open_tab("/shows/{id}/rehearse")
    expect figures(tab, "actor") == "Puck on A1, Rosalind on E1"
  })
}

// ## Any comings and goings

table Name       | typed: Str {
  plain          | "Sam Lee"
  spaced         | " Sam \u{a0}Lee "
  as_if_numbered | "Sam Lee (2)"
}

type Friend = Int where 1 <= it <= 3  // The director is person 0.
type Event = join_or_leave(Friend) | whisper(Friend) | run

// Who really did what. `arrivals` has everyone in the order that they last joined, and the authors
// and the runs' casts have the newest first.
data Story {
  arrivals: List<Int> = [0],
  cast: List<Int> = [],
  authors: List<Int> = [],
  run_casts: List<List<Int>> = [],
}

fn Story.enact(edit self, event: Event, people: [TestClient], id: Str) {
  match event {
    :join_or_leave(friend) if @cast.has(friend) => {
      people[friend].send(Server.company.leave(id))
      @cast.retain(it => it != friend)
    }
    :join_or_leave(friend) => {
      _ = admit(people[0], id, people[friend])
      @cast.push(friend)
      @arrivals.retain(it => it != friend)
      @arrivals.push(friend)
    }
    :whisper(friend) => if @cast.has(friend) {
      people[friend].send(Server.whispers.send(id, "Psst"))
      @authors.insert(0, friend)
    }
    :run => if not @cast.is_empty() {
      @run_casts.insert(0, copy @cast)
      people[0].send(Server.runs.start(id))
      people[0].send(Server.runs.stop(id, @run_casts.size))
    }
  }
}

// Each name that a query gives, with the person whom it stands for.
fn Story.sightings(self, director: TestClient, id: Str) -> List<(Int, Text)> {
  invited = director.send(Server.company.invitation(director.send(Server.company.code(id))))
  var lists: List<(List<Int>, List<Text>)> = [
    ([0], [invited.director]),
    (@cast, invited.cast),
    (@authors, director.send(Server.whispers.recent(id)).map(whisper => whisper.author)),
  ]

  poster = director.send(Server.shows.mine())[0]
  for show in [director.send(Server.shows.playbill(id)), poster.show] {
    lists.push(([0], [show.director]))
    lists.push((@cast, show.cast.map(actor => actor.name)))
  }

  for age, run in director.send(Server.history.list(id)) {
    lists.push((@run_casts[age], run.cast.split_text(", ").map(name => Text(name))))
    lists.push((@run_casts[age], director.send(Server.history.replay(id, run.number)).cast))
  }

  lists.flat_map(((people, names)) => List.filled_by(people.size, i => (people[i], names[i])))
}

// The number that has been put after someone's own name, or 1 if there's none.
fn number_in(shown: Str, own: Name) -> Int {
  (words, own_words) = (unicode.words(shown), unicode.words(own.typed))
  expect words[..own_words.size] == own_words
  added = words.get(own_words.size) else return 1
  added[1..added.size - 1].to_int() else panic("that isn't a number")
}

type Events = List<Event> where it.size <= 12

test "each person has one name throughout a show, which is theirs alone, and numbers go by arrival" (
  names: [Name; 4],
  events: Events,
) {
  set_time_limit(2m)
  play(() => {
    people = List.filled_by(4, person => joined_as("sam{person}", names[person].typed))
    id = people[0].send(Server.shows.create("Dusk", Scene {
      ..duet(),
      entrances: squares("A1 B1 C1"),
    }))

    var story = Story {}
    opening: List<Event> = [:join_or_leave(1), :join_or_leave(2)]
    for event in opening + events {
      story.enact(event, people, id)
      seen = story.sightings(people[0], id)
      for (person, name) in seen {
        number = number_in(name, names[person])
        own_name = unicode.words(names[person].typed)
        for (other, others_name) in seen {
          expect (person == other) == (unicode.words(name) == unicode.words(others_name))
          if own_name != unicode.words(names[other].typed) { continue }
          is_earlier =
            (story.arrivals.find(person) else never) < (story.arrivals.find(other) else never)
          expect is_earlier == (number < number_in(others_name, names[other]))
        }

        expect (number > 1)
          == seen.any(((other, shown)) => other != person and unicode.words(shown) == own_name)
        expect person != 0 or number == 1
      }
    }
  })
}
