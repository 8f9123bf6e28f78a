import server/scenarios
import ../share/square { names_of }
import ./helpers { drawing, latest_run, on_stage, perform, stepping, tracks_of, Troupe }
import ./main { play }

with scenarios

fn routes_of(show: Troupe) -> List<Text> { latest_run(show).routes.map(route => names_of(route)) }

test "the company sees a route, which takes no step and claims no square" {
  play(() => {
    show = on_stage()
    show.ann.send(drawing(show, "A1 B1 C1"))
    expect routes_of(show) == ["A1, B1, C1", "E1"] and tracks_of(show) == ["A1", "E1"]
    perform(show, "B1 D1")
    show.bo.send(stepping(show, 2, "C1"))
    expect routes_of(show) == ["A1, B1, C1", "E1, D1, C1"]
  })
}

test "a route is dropped when its actor goes another way, or a new run starts" {
  play(() => {
    show = on_stage()
    show.ann.send(drawing(show, "A1 B1 C1"))
    show.bo.send(drawing(show, "E1 E2"))
    perform(show, "A2")
    expect routes_of(show) == ["A1, A2", "E1, E2"]
    show.dee.send(Server.runs.stop(show.id, 1))
    show.dee.send(Server.runs.start(show.id))
    expect routes_of(show) == ["A1", "E1"]
  })
}

test "a route can't undo a step, leap, cross scenery or outlast the scene" {
  play(() => {
    show = on_stage()
    perform(show, "B1")
    for route in ["A1", "A1 A2", "A1 B1 D1", "A1 B1 B2 C2", "A1 B1 B1 B1 B1 B1"] {
      expect show.ann.send(drawing(show, route)) fails e and e.message.contains("can't be walked")
    }

    expect show.dee.send(drawing(show, "A1 B1")) fails e and e.kind is :forbidden
  })
}
