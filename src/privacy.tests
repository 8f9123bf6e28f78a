import server/scenarios { TestClient, anonymous }
import server/two_worlds
import ../share/samples { book_of, cue_of, duet, duet_book, other_book }
import ../share/square { at, squares }
import ./account { joined, signed_in }
import ./books
import ./company
import ./copies
import ./helpers { cast_in, on_book, on_stage, perform, revise, revising, Troupe, troupe }
import ./main { play }
import ./prompts
import ./runs
import ./shows

with scenarios

const has_a_case = """
  company/code company/renew_code company/leave company/dismiss history/list history/replay
  pencil/draw runs/latest runs/start runs/step runs/call_beat runs/stop shows/playbill shows/revise
  shows/close whispers/recent whispers/send books/current books/keep prompts/give
  prompts/show_solution prompts/solution copies/make
  """

const takes_no_show_id = """
  account people reset live session sign_out company/invitation company/join shows/create shows/mine
  """

// If this fails for a new export, give it a case in `Call` if it takes a show's id, and list it.
test "the proof about outsiders leaves out no export" {
  play(() => {
    listed = has_a_case.words().list() + takes_no_show_id.words().list()
    for (_, path) in scenarios.served_routes() {
      name = path.strip_prefix("/_calls/") else continue
      expect listed.has(name) or listed.has(name.cut('/').0)
    }
  })
}

// ## Two worlds
// Each of these plays a scene with a secret and without it, and compares what the others are sent.

// Lee has left and Max has been dismissed, after acting in the first run. The code has been renewed
// since either could have seen it, and Ann and Bo are on stage in the second run.
fn recast() -> (Troupe, List<TestClient>) {
  dee = joined("Dee")
  id = dee.send(Server.shows.create("Dusk", duet()))
  (lee, max) = (cast_in(dee, id, "Lee"), cast_in(dee, id, "Max"))
  dee.send(Server.runs.start(id))
  lee.send(Server.pencil.draw(id, 1, squares("A1 A2")))
  max.send(Server.whispers.send(id, "Goodbye"))
  lee.send(Server.company.leave(id))
  dee.send(Server.company.dismiss(id, dee.send(Server.shows.playbill(id)).cast[0].id))

  (ann, bo) = (cast_in(dee, id, "Ann"), cast_in(dee, id, "Bo"))
  dee.send(Server.company.renew_code(id))
  dee.send(Server.runs.start(id))
  (Troupe { id, dee, ann, bo }, [lee, max])
}

// two_worlds varies one argument at a time, so these are the calls whose arguments have to agree.
fn pry(person: TestClient, id: Str, number: Int) {
  _ = person.post_call(Server.history.replay(id, number))
  _ = person.post_call(revising(id, it => { it.rows = 4 }))
  _ = person.post_call(Server.pencil.draw(id, number, squares("A1 B1")))
  _ = person.post_call(Server.runs.step(id, number, 1, at("B1")))
  _ = person.post_call(Server.runs.call_beat(id, number, 1))
  _ = person.post_call(Server.prompts.give(id, number, 2))
  _ = person.post_call(Server.prompts.show_solution(id, number))
  _ = person.post_call(Server.prompts.solution(id, number))
}

test "someone who has left or been dismissed can't tell what the company does next" {
  set_time_limit(5m)
  two_worlds.run(play, worlds => {
    (show, former_actors) = recast()
    _ = worlds.secretly(owner: show.bo, outsiders: former_actors, () => {
      revise(show.dee, show.id, it => { it.columns = 6 })
      show.ann.send(Server.runs.step(show.id, 2, 1, at("B1")))
      show.bo.send(Server.pencil.draw(show.id, 2, squares("E1 E2 D2")))
      show.ann.post_call(Server.whispers.send(show.id, "Go left"))
    })

    for outsider in former_actors { pry(outsider, show.id, 2) }
  })
}

test "a stranger, an admin or a visitor can't tell a show's scene or its routes" {
  set_time_limit(5m)
  two_worlds.run(play, worlds => {
    (show, outsiders) = (on_stage(), [joined("Mal"), signed_in("admin"), anonymous()])
    show.dee.send(Server.company.renew_code(show.id))
    _ = worlds.secretly(owner: show.bo, outsiders: outsiders, () => {
      revise(show.dee, show.id, it => it.cues.truncate(1))
      show.ann.post_call(Server.pencil.draw(show.id, 1, squares("A1 B1 C1")))
    })

    for outsider in outsiders { pry(outsider, show.id, 1) }
  })
}

// They can tell that the code they had has stopped working, so the secret is a further renewal.
test "no actor, past or present, can learn a renewed code" {
  set_time_limit(5m)
  two_worlds.run(play, worlds => {
    (show, former_actors) = recast()
    actors = former_actors + [copy show.ann]

    // Outsiders are handed every word that the secret's owner reads, and Dee would read the code.
    // So the owner is a friend in another of her shows, whom she only tells that she has renewed
    // it.
    other_id = show.dee.send(Server.shows.create("Dawn", duet()))
    friend = cast_in(show.dee, other_id, "Flo")
    show.dee.send(Server.company.renew_code(other_id))
    _ = worlds.secretly(owner: friend, outsiders: actors, () => {
      show.dee.send(Server.company.renew_code(show.id))
      show.dee.post_call(Server.whispers.send(other_id, "Renewed"))
    })

    for actor in actors { pry(actor, show.id, 2) }
  })
}

// The two books fill "Bow" alike. They differ in their length, and in who fills "Meet".
test "an actor can't tell one book from another, beyond the prompts that they're given" {
  set_time_limit(5m)
  two_worlds.run(play, worlds => {
    show = troupe()
    revise(show.dee, show.id, it => {
      it.cues = [cue_of("Meet", 2, "C1"), cue_of("Bow", 6, "A2 E2")]
    })

    show.dee.send(Server.company.renew_code(show.id))
    _ = worlds.secretly_either(
      owner: show.dee,
      outsiders: [show.ann, show.bo],
      () => show.dee.post_call(Server.books.keep(show.id, book_of([
        "A1 B1 C1 B1 A1 A2 A2",
        "E1 E2",
      ]))),
      () => show.dee.post_call(Server.books.keep(show.id, book_of(["A1 A2", "E1 D1 C1 D1 D2 E2"]))),
    )

    for number in [1, 2] {
      show.dee.send(Server.runs.start(show.id))
      show.dee.send(Server.prompts.give(show.id, number, 6))
      perform(show, "A2 E2")
      show.ann.send(Server.pencil.draw(show.id, number, squares("A1 A2 A3")))
      show.bo.send(Server.pencil.draw(show.id, number, squares("E1 E2 E3")))
      if number == 1 { show.dee.send(Server.runs.stop(show.id, 1)) }
      for actor in [copy show.ann, copy show.bo] { pry(actor, show.id, number) }
    }
  })
}

// In one world the book is still the first run's, and in the other it has been replaced.
test "an actor can't tell one book from another by copying the show" {
  set_time_limit(5m)
  is_shown = each(true, false)
  two_worlds.run(play, worlds => {
    show = on_book()
    show.dee.send(Server.runs.stop(show.id, 1))
    if is_shown { show.dee.send(Server.prompts.show_solution(show.id, 1)) }
    show.dee.send(Server.company.renew_code(show.id))
    _ = worlds.secretly_either(
      owner: show.dee,
      outsiders: [show.ann],
      () => show.dee.post_call(Server.books.keep(show.id, duet_book())),
      () => show.dee.post_call(Server.books.keep(show.id, other_book())),
    )

    _ = show.ann.post_call(Server.books.current(show.ann.send(Server.copies.make(show.id, "Dawn"))))
  })
}
