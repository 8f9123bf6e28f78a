// What a director sets out: a stage, where the actors enter, and the cues.
import ./bidi
import ./square { max_columns, max_rows, Square }

pub const min_side = 3
pub const max_actors = 6
pub const max_cues = 8
pub const max_beat = 24

pub type Columns = Int where min_side <= it <= max_columns, "Choose from 3 to 8 columns."
pub type Rows = Int where min_side <= it <= max_rows, "Choose from 3 to 6 rows."
pub type CueBeat = Int where 1 <= it <= max_beat, "Choose a beat from 1 to 24."

pub data Cue { name: Text, beat: CueBeat, marks: List<Square> }

pub fn Cue.quoted_name(self) -> Text { "“{bidi.isolated(@name)}”" }

// The first actor starts on the first entrance, and so on. Nobody can stand on scenery.
pub data Scene {
  columns: Columns,
  rows: Rows,
  scenery: List<Square>,
  entrances: List<Square>,
  cues: List<Cue>,
}

// A Scene may be half finished while it's being edited, but only one of these is ever saved.
pub type ReadyScene = Scene where it.problem() is none, "That scene isn't ready to be played."

pub fn Scene.contains(self, square: Square) -> Bool {
  square.column < @columns and square.row < @rows
}

pub fn Scene.is_open(self, square: Square) -> Bool {
  claim result
    == (square.column < @columns
      and square.row < @rows
      and every piece in @scenery { piece != square })

  @contains(square) and not @scenery.has(square)
}

// Whether it's the same scene to those who play it. `==` also compares the order in which the
// scenery, the marks and the cues were placed.
pub fn Scene.is_same_as(self, other: Scene) -> Bool {
  @columns == other.columns
    and @rows == other.rows
    and are_same_squares(@scenery, other.scenery)
    and @entrances == other.entrances
    and @has_cues_of(other)
    and other.has_cues_of(self)
}

fn Scene.has_cues_of(self, other: Scene) -> Bool {
  other.cues.all(theirs => {
    @cues.any(cue => {
      cue.name == theirs.name
        and cue.beat == theirs.beat
        and are_same_squares(cue.marks, theirs.marks)
    })
  })
}

fn are_same_squares(these: [Square], those: [Square]) -> Bool {
  these.all(it => those.has(it)) and those.all(it => these.has(it))
}

// `shuffled` has one scene's cues in the other's order.
pub proof fn order_makes_no_difference(one: Scene, other: Scene, shuffled: List<Cue>) {
  require other == Scene { ..one, scenery: other.scenery, cues: other.cues }
  require is_permutation(one.scenery, other.scenery) and is_permutation(one.cues, shuffled)
  require other.cues.size == shuffled.size and every index, cue in other.cues {
    cue == Cue { ..shuffled[index], marks: cue.marks }
      and is_permutation(cue.marks, shuffled[index].marks)
  }

  claim one.is_same_as(other)
}

// Leaves out whatever is off the stage, which the editor keeps in case the stage grows again.
pub fn Scene.cropped(self) -> Scene {
  Scene {
    ..self,
    scenery: @scenery.filter(it => @contains(it)),
    entrances: @entrances.filter(it => @contains(it)),
    cues: @cues.map(cue => Cue { ..cue, marks: cue.marks.filter(it => @contains(it)) }),
  }
}

// Lists the stage's squares in reading order.
pub fn Scene.squares(self) -> List<Square> {
  var all = List<Square>()
  for row in 0..@rows {
    for column in 0..@columns { all.push(Square { column, row }) }
  }

  all
}

// The squares that someone alone on the stage could get to from one of these, in this many beats.
pub fn Scene.in_reach(self, starts: [Square], beats: Int) -> List<Square> {
  var reached: List<Square> = starts, explored: Size = 0
  for _ in 0..beats {
    beside = reached[explored..].flat_map(it => it.neighbors())
    explored = reached.size
    for place in beside {
      if @is_open(place) and not reached.has(place) { reached.push(place) }
    }
  }

  reached
}

// A run ends on the beat of its last cue.
pub fn Scene.last_beat(self) -> CueBeat {
  claim every cue in @cues { cue.beat <= result }
  claim @cues.is_empty() or any cue in @cues { cue.beat == result }

  @cues.max_by(cue => cue.beat)?.beat else 1
}

pub fn Scene.running_order(self) -> List<Cue> { @cues.sorted_by(cue => cue.beat) }

pub fn Scene.cue_on(self, beat: Int) -> Cue? { @cues.first_where(cue => cue.beat == beat) }

// The first cue that's on this beat or later.
pub fn Scene.next_cue(self, beat: Int) -> Cue? {
  @running_order().first_where(cue => cue.beat >= beat)
}

// Says what keeps the scene from being played, if anything does.
pub fn Scene.problem(self) -> Text? {
  claim (result is none) == @is_playable()

  if not 1 <= @entrances.size <= max_actors {
    return "A scene needs from 1 to {max_actors} entrances."
  }

  if not 1 <= @cues.size <= max_cues { return "A scene needs from 1 to {max_cues} cues." }
  if has_repeats(@scenery) or not @scenery.all(square => @contains(square)) {
    return "Each piece of scenery needs a square of its own on the stage."
  }

  if not @has_room_for(@entrances) { return "Each entrance needs an open square of its own." }
  if has_repeats(@cues.map(cue => cue.beat)) { return "Give each cue a beat of its own." }
  @cues.filter_map(cue => @problem_with(cue)).first()
}

// The limits are written out as README.md gives them, so that a slip in a constant is noticed.
spec fn Scene.is_playable(self) -> Bool {
  1 <= @entrances.size <= 6
    and @are_open_and_apart(@entrances)
    and not has_repeats(@scenery)
    and (every piece in @scenery { piece.column < @columns and piece.row < @rows })
    and 1 <= @cues.size <= 8
    and (every index, cue in @cues {
      every earlier in 0..index { @cues[earlier].beat != cue.beat }
    })
    and every cue in @cues {
      not cue.name.is_blank()
        and cue.name.char_count() <= 40
        and not cue.marks.is_empty()
        and @are_open_and_apart(cue.marks)
    }
}

spec fn Scene.are_open_and_apart(self, places: [Square]) -> Bool {
  every index, place in places {
    @is_open(place) and every earlier in 0..index { places[earlier] != place }
  }
}

// Says what keeps this many actors from starting a run, if anything does.
pub fn Scene.casting_problem(self, actor_count: Size) -> Text? {
  claim (result is none) == (1 <= actor_count <= @entrances.size)

  if actor_count == 0 {
    return "At least one friend has to join before the curtain can rise."
  }

  if actor_count > @entrances.size {
    return "There are {actor_count} actors, and the scene needs an entrance for each."
  }

  none
}

fn Scene.problem_with(self, cue: Cue) -> Text? {
  if cue.name.is_blank() or cue.name.char_count() > 40 {
    return "Give the cue on beat {cue.beat} a name of up to 40 characters."
  }

  if cue.marks.is_empty() { return "{cue.quoted_name()} needs at least one mark." }
  if not @has_room_for(cue.marks) {
    return "Each mark of {cue.quoted_name()} needs an open square of its own."
  }

  none
}

fn Scene.has_room_for(self, places: [Square]) -> Bool {
  places.all(square => @is_open(square)) and not has_repeats(places)
}

fn has_repeats<T: Equal>(items: [T]) -> Bool {
  claim result == (any later in 0..items.size { items[..later].has(items[later]) })

  for index, item in items {
    if items[..index].has(item) { return true }
  }

  false
}
