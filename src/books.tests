import tasks
import server/scenarios
import ../share/prompt_book { book_of, duet_book }
import ../share/square { at }
import ./company { Troupe, troupe }
import ./main { play }
import ./shows { revision }

with scenarios

// The troupe, once Dee has kept the duet's book.
pub fn with_book() -> Troupe {
  show = troupe()
  show.dee.send(Server.books.keep(show.id, duet_book()))
  show
}

pub fn saved_book(show: Troupe) -> Book? { show.dee.send(Server.books.current(show.id)) }

fn book_actors(show: Troupe) -> Size? { show.ann.send(Server.shows.playbill(show.id)).book_actors }

test "a book is refused from an actor, or if it misses a cue or leaps, and the old one stays" {
  play(() => {
    show = with_book()
    expect show.ann.send(Server.books.keep(show.id, duet_book())) fails e and e.kind is :forbidden
    for tracks in [["A1 B1 C1 B1 A1", "E1 E2 D2 E2 E2"], ["A1 B1 C1 B1 B2", "E1 D2 D2 E2 E2"]] {
      expect show.dee.send(Server.books.keep(show.id, book_of(tracks))) fails e
        and e.message == "Those steps don't win the scene as it's saved now."
    }

    expect saved_book(show) == duet_book()
  })
}

test "a book replaces any other, and an actor only learns how many it's for" {
  play(() => {
    (show, other) = (with_book(), book_of(["A1 B1 C1 B1 B2", "E1 D1 D2 E2 E2"]))
    show.dee.send(Server.books.keep(show.id, other))
    expect saved_book(show) == other and book_actors(show) == 2
    expect show.ann.send(Server.books.current(show.id)) is none
  })
}

test "a book that races a scene that it can't win is refused or lost" {
  play(() => {
    show = troupe()
    racing = [
      show.dee.new_call(Server.books.keep(show.id, duet_book())),
      show.dee.new_call(Server.shows.revise(show.id, revision(it => it.scenery.push(at("B1"))))),
    ]
    statuses = simulate(only: [], () => tasks.map_index(2, i => racing[i].send().status()))
    expect statuses == [200, 200] or statuses == [400, 200]
    expect saved_book(show) is none and book_actors(show) is none
  })
}
