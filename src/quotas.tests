// The server holds every row in memory, so one account mustn't be able to add them without end.
import tasks
import server/scenarios
import ../share/samples { duet }
import ./helpers { Troupe, troupe }
import ./main { play }
import ./runs
import ./shows
import ./whispers

with scenarios

test "someone directs up to twenty shows, and closing one makes room for another" {
  play(() => {
    Troupe { dee, ann, .. } = troupe()
    creating = Server.shows.create("Dawn", duet())

    // The show that Ann only acts in doesn't count.
    ids = List.filled_by(18, _ => ann.send(creating))
    replies = tasks.map_index(3, _ => ann.post_call(creating))
    expect replies.count(reply => reply.contains("You already direct 20 shows.")) == 1
    expect ann.send(Server.shows.mine()).size == 21

    _ = dee.send(creating)
    ann.send(Server.shows.close(ids[0]))
    _ = ann.send(creating)
  })
}

test "a show has up to two hundred runs" {
  set_time_limit(2m)
  play(() => {
    Troupe { id, dee, .. } = troupe()
    for number in 1..=200 {
      dee.send(Server.runs.start(id))
      dee.send(Server.runs.stop(id, number))
    }

    expect dee.send(Server.runs.start(id)) fails e
      and e.message.starts_with("This show has had its 200 runs.")
  })
}

test "a company can always whisper, and only the hundred that it sees are kept" {
  play(() => {
    Troupe { id, dee, ann, bo } = troupe()
    other_id = dee.send(Server.shows.create("Dawn", duet()))
    dee.send(Server.whispers.send(other_id, "Anyone there?"))
    for number in 1..=105 {
      (if number % 3 == 0 { ann } else { bo }).send(Server.whispers.send(id, "{number}"))
    }

    expect dee.send(Server.whispers.recent(id)).map(whisper => whisper.text)
      == List.filled_by(100, age => "{105 - age}")
    expect dee.send(Server.whispers.recent(other_id)).size == 1
    expect scenarios.stored_rows().count(row => row.table == "whispers") == 101
  })
}
