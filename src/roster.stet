// What people are called within one show. Accounts may share a name, so a repeated one is numbered.
import unicode
import ./account
import ./state { Show, State }
import ./whispers

pub type Roster { names: Map<Text, Text> }  // by user id
  claim are_all_different(@names)

spec fn are_all_different(names: Map<Text, Text>) -> Bool {
  every one, name in names {
    every other, others_name in names { one == other or name != others_name }
  }
}

pub fn Roster.new(db: State, show_id: Str, show: Show) -> Roster {
  claim result.names.get(show.director_id) == plain_name(db, show.director_id)

  var names = Map<Text, Text>()
  var uses = Map<Text, Int>()  // Has each name that's taken, with the last number put after it.
  for turn, id in [show.director_id] + named_actors(db, show_id, show) {
    invariant are_all_different(names) and every _, given in names { uses.has(given) }
    invariant if turn == 0 {
      uses.is_empty()
    } else {
      names.get(show.director_id) == plain_name(db, show.director_id)
    }

    plain = plain_name(db, id)
    var name = copy plain
    while uses.has(name) {
      invariant every _, given in names { uses.has(given) }
      invariant if turn == 0 { uses.is_empty() and name == plain }

      number = (uses.get(plain) else 1) + 1
      uses[plain] = number
      name = "{plain} ({number})"
    }

    uses[name] = 1
    names[id] = name
  }

  Roster { names }
}

pub fn Roster.name_of(self, user_id: Str) -> Text {
  @names.get(user_id) else panic("a roster has everyone whom its show names")
}

pub fn Roster.names_of(self, user_ids: [Text]) -> List<Text> { user_ids.map(id => @name_of(id)) }

// Leaves out the spaces that a reader wouldn't notice.
fn plain_name(db: State, user_id: Str) -> Text {
  unicode.words(account.name_of(db, user_id).replace("\u{200b}", "")).join(" ")
}

// The cast, and the former actors whose whispers or runs can be seen, in the order that they
// joined. Where that wasn't saved, the cast comes first.
pub fn named_actors(db: State, show_id: Str, show: Show) -> List<Text> {
  claim every id in result { id != show.director_id }

  var named = Set.of(show.cast)
  for row in db.runs.all().under(show_id) {
    for id in row.read(run => copy run.cast) { named.add(id) }
  }

  latest = db.whispers.all().under(show_id).reversed().limit(whispers.max_whispers).keys()
  for (_, _, author_id) in reverse latest { named.add(author_id) }

  var in_order = Set.of(show.arrivals.filter(id => named.has(id)))
  for id in named { in_order.add(id) }
  in_order.keys().filter(id => id != show.director_id)
}
