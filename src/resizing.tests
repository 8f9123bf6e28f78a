// Compares the editor with a plain model, as the stage is resized between other edits.
import test_tabs { BrowserTab }
import server/scenarios { wait }
import ../share/scene { Columns, Cue, Rows, Scene }
import ../share/square { Square, squares }
import ./account { joined }
import ./helpers { saved_scene }
import ./main { play }
import ./reading { figures, pick, squares_with }
import ./shows

with scenarios

table Kind | tool: Str {
  mark     | "Marks"
  entrance | "Entrances"
  scenery  | "Scenery"
}

data Piece { kind: Kind, place: Square, is_hidden: Bool = false }
data Model { columns: Columns, rows: Rows, pieces: List<Piece> = [] }

fn Model.shown(self, kind: Kind) -> List<Square> {
  @pieces.filter(piece => piece.kind == kind and not piece.is_hidden).map(piece => piece.place)
}

fn Model.scene(self) -> Scene {
  cues: List<Cue> = [Cue { name: "Bow", beat: 9, marks: @shown(:mark) }]
  Scene {
    columns: @columns,
    rows: @rows,
    scenery: @shown(:scenery),
    entrances: @shown(:entrance),
    cues,
  }
}

fn Model.toggle(edit self, kind: Kind, place: Square) {
  if @shown(kind).has(place) { return @pieces.retain(it => it != Piece { kind, place }) }
  if kind is :entrance and @shown(:entrance).size == 6 { return }
  @pieces.retain(it => it.place != place or (kind != :scenery and it.kind != :scenery))
  @pieces.push(Piece { kind, place })
}

fn Model.resize(edit self, columns: Columns, rows: Rows) {
  @columns = columns
  @rows = rows
  for edit piece in @pieces {
    if piece.place.column >= columns or piece.place.row >= rows { piece.is_hidden = true }
  }

  for piece in @pieces.filter(it => it.is_hidden and @scene().contains(it.place)) {
    at = @pieces.find(piece) else never
    if piece.kind is :entrance and @shown(:entrance).size == 6 {
      _ = @pieces.remove(at)
    } else {
      @pieces[at].is_hidden = false
    }
  }
}

// It has all six entrances, and the first are the first to be hidden.
fn crowded() -> Model {
  var model = Model { columns: 5, rows: 4 }
  for place in squares("E1 A4 A1 D1 C3 E4") { model.toggle(:entrance, place) }
  for place in squares("E2 B4 D1") { model.toggle(:mark, place) }
  for place in squares("D3 B2 C4") { model.toggle(:scenery, place) }
  model
}

type Change = columns(Columns) | rows(Rows) | toggle(Kind, u8) | reload

fn make(change: Change, tab: BrowserTab, edit model: Model) {
  match change {
    :columns(columns) => {
      tab.type("Columns", "{columns}")
      model.resize(columns, model.rows)
    }
    :rows(rows) => {
      tab.type("Rows", "{rows}")
      model.resize(model.columns, rows)
    }
    :toggle(kind, choice) => {
      place = model.scene().squares()[choice % (model.columns * model.rows)]
      tab.click(kind.tool)
      pick(tab, place.name())
      model.toggle(kind, place)
    }
    :reload => tab.reload()
  }

  wait(2s)
  expected = model.scene()
  for kind in [Kind.mark, Kind.scenery] {
    places = expected.squares().filter(it => model.shown(kind).has(it))
    expect squares_with(tab, kind.name) == places.map(it => it.name()).join(" ")
  }

  entrances = List.filled_by(
    expected.entrances.size,
    i => "Entrance {i + 1} on {expected.entrances[i].name()}",
  )
  expect figures(tab, "actor") == entrances.join(", ")
}

fn expect_to_match_the_model(changes: [Change]) {
  var model = crowded()
  dee = joined("Dee")
  id = dee.send(Server.shows.create("Dusk", model.scene()))
  tab = dee.open_tab("/shows/{id}/scene")
  for change in changes { make(change, tab, edit model) }

  // Whatever came before, shrinking and growing straight back changes nothing.
  expected = model.scene()
  there_and_back: List<Change> = [:columns(3), :rows(3), :columns(model.columns), :rows(model.rows)]
  for change in there_and_back { make(change, tab, edit model) }
  expect model.scene() == expected

  tab.click("Save the scene")
  expect saved_scene(dee, id)
    == if expected.problem() is none { expected } else { crowded().scene() }
}

type Changes = List<Change> where it.size <= 12

test "resizing loses nothing, whatever else the director does" (changes: Changes) with test_tabs {
  set_time_limit(2m)
  play(() => expect_to_match_the_model(changes))
}

test "hidden entrances come back in order, and never push out one that's on the stage"
    with test_tabs {
  play(() => {
    (b1, c1) = (Change.toggle(:entrance, 1), Change.toggle(:entrance, 2))
    expect_to_match_the_model([:columns(3), b1, c1, :reload, :columns(each(4, 5)), :columns(5), b1])
  })
}
