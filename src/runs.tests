// These call the server directly, as anyone could.
import tasks
import server/scenarios { anonymous, wait }
import ../share/samples { duet, losing_steps, winning_steps }
import ./account { joined }
import ./company
import ./helpers { cast_in, latest_run, on_stage, perform, stepping, tracks_of, Troupe, troupe }
import ./main { play }
import ./shows
import ./history

with scenarios

// The statuses of a mutation's reply.
const accepted = 200
const invalid = 400

test "a run ends on its last cue, and the next starts afresh" {
  play(() => {
    show = on_stage()
    perform(show, losing_steps)
    expect latest_run(show).is_over and latest_run(show).performance.score() == 1
    show.dee.send(Server.runs.start(show.id))
    expect show.ann.send(stepping(show, 1, "B1")) fails e
      and e.message.contains("already come down")
    expect latest_run(show).number == 2 and tracks_of(show) == ["A1", "E1"]
  })
}

test "a step can't be changed, and one that comes late isn't taken for the next beat" {
  play(() => {
    show = on_stage()
    show.ann.send(stepping(show, 1, "B1"))
    expect show.ann.send(stepping(show, 1, "A2")) fails e and e.message.contains("it's final")
    expect show.ann.send(stepping(show, 2, "C1")) fails e and e.message.contains("Wait for")
    show.bo.send(stepping(show, 1, "E2"))
    expect show.ann.send(stepping(show, 1, "A1")) fails e and e.message.contains("it's final")
    expect tracks_of(show) == ["A1, B1", "E1, E2"]
  })
}

test "of two actors who race for a square, one gets it and the other is told who did" {
  play(() => {
    show = on_stage()
    perform(show, "B1 D1")
    actors = [copy show.ann, copy show.bo]
    replies = simulate(
      only: [],
      () => tasks.map_index(2, i => actors[i].post_call(stepping(show, 2, "C1"))),
    )
    if replies[0].contains("Bo has just claimed C1") {
      expect tracks_of(show) == ["A1, B1", "E1, D1, C1"]
    } else {
      expect replies[1].contains("Ann has just claimed C1")
      expect tracks_of(show) == ["A1, B1, C1", "E1, D1"]
    }
  })
}

test "a step that races the director's call is either kept, or refused for standing still" {
  play(() => {
    show = on_stage()
    racing = [
      show.ann.new_call(stepping(show, 1, "B1")),
      show.bo.new_call(stepping(show, 1, "E2")),
      show.dee.new_call(Server.runs.call_beat(show.id, 1, 1)),
    ]
    statuses = simulate(only: [], () => tasks.map_index(3, i => racing[i].send().status()))
    expect statuses.all(status => status == accepted or status == invalid)
    [ann_stepped, bo_stepped, was_called] = statuses.map(status => status == accepted) else never
    expect was_called == not (ann_stepped and bo_stepped)
    expect tracks_of(show) == [
      if ann_stepped { "A1, B1" } else { "A1, A1" },
      if bo_stepped { "E1, E2" } else { "E1, E1" },
    ]
  })
}

test "when an actor leaves as the curtain rises, no run goes on waiting for them" {
  play(() => {
    show = troupe()
    racing = [
      show.dee.new_call(Server.runs.start(show.id)),
      show.ann.new_call(Server.company.leave(show.id)),
    ]
    statuses = simulate(only: [], () => tasks.map_index(2, i => racing[i].send().status()))
    expect statuses == [accepted, accepted]
    run = latest_run(show)
    expect run.cast.join(", ") == if run.is_over { "Ann, Bo" } else { "Bo" }
  })
}

test "a step is taken once, even if the server crashes or its disk fails" {
  play(() => {
    show = on_stage()
    same_call = show.ann.with_header("idempotency-key", "first-step")
    _ = simulate(() => same_call.post_call(stepping(show, 1, "B1")))
    same_call.send(stepping(show, 1, "B1"))
    expect tracks_of(show) == ["A1, B1", "E1"]
  })
}

test "a claim still stands the next day, after a restart" {
  play(() => {
    show = on_stage()
    perform(show, "B1 D1  C1")
    scenarios.kill()
    wait(24h)
    scenarios.start([])
    expect show.bo.send(stepping(show, 2, "C1")) fails e and e.message.starts_with("Ann has just")
  })
}

test "a beat is called once, and holds only those who hadn't stepped" {
  play(() => {
    show = on_stage()
    perform(show, "B1")
    expect show.dee.send(Server.runs.call_beat(show.id, 1, 2)) fails e and e.kind is :invalid
    show.dee.send(Server.runs.call_beat(show.id, 1, 1))
    expect show.dee.send(Server.runs.call_beat(show.id, 1, 1)) fails e
      and e.message == "Beat 1 has already been played."
    expect tracks_of(show) == ["A1, B1", "E1, E1"]
  })
}

test "only a run's own actors step, and only the director works the curtain" {
  play(() => {
    show = on_stage()
    (latecomer, a_step) = (cast_in(show.dee, show.id, "Cy"), stepping(show, 1, "B1"))
    expect anonymous().send(a_step) fails e and e.kind is :signed_out
    expect joined("Mal").send(a_step) fails e and e.kind is :not_found
    expect show.dee.send(a_step) fails e and e.kind is :forbidden
    expect latecomer.send(a_step) fails e and e.message.contains("You're in the next one")
    for directing in [
      Server.runs.start(show.id),
      Server.runs.call_beat(show.id, 1, 1),
      Server.runs.stop(show.id, 1),
    ] {
      expect show.ann.send(directing) fails e and e.kind is :forbidden
    }
  })
}

test "a run needs an actor, an entrance for each, and the last run to be over" {
  play(() => {
    Troupe { id, dee, .. } = on_stage()
    expect dee.send(Server.runs.start(id)) fails e and e.message == "The curtain is already up."
    dee.send(Server.runs.stop(id, 1))
    _ = cast_in(dee, id, "Cy")
    expect dee.send(Server.runs.start(id)) fails e and e.message.contains("an entrance for each")
    empty_id = dee.send(Server.shows.create("Dawn", duet()))
    expect dee.send(Server.runs.start(empty_id)) fails e and e.message.contains("one friend")
  })
}

test "a run stops if one of its actors leaves, but not if a latecomer does" {
  play(() => {
    show = on_stage()
    cast_in(show.dee, show.id, "Cy").send(Server.company.leave(show.id))
    expect not latest_run(show).is_over
    show.bo.send(Server.company.leave(show.id))
    expect latest_run(show).is_over
  })
}

test "dismissing an actor stops the latest run, whose hits still count, and leaves the others" {
  play(() => {
    show = on_stage()
    perform(show, winning_steps)
    show.dee.send(Server.runs.start(show.id))
    perform(show, "B1 E2  C1 D2")
    bo_id = show.dee.send(Server.shows.playbill(show.id)).cast[1].id
    show.dee.send(Server.company.dismiss(show.id, bo_id))
    listed = show.ann.send(Server.history.list(show.id))
    expect listed.map(run => "{run.ending.name} {run.hit}") == ["stopped 1", "perfect 2"]
  })
}

test "an actor who has been dismissed can't step" {
  play(() => {
    show = on_stage()
    ann_id = show.dee.send(Server.shows.playbill(show.id)).cast[0].id
    show.dee.send(Server.company.dismiss(show.id, ann_id))
    expect show.ann.send(stepping(show, 1, "B1")) fails e and e.kind is :not_found
  })
}
