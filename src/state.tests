// These tests break each rule in `State.rules` on purpose. The mutations never do, so nothing else
// would notice if a rule were weakened or removed.
import ../share/scene { duet }

fn show_by(director_id: Str) -> Show { Show { title: "Dusk", director_id, scene: duet() } }

// Returns whether the rules let `user_id` make this edit, starting from a State in which Dee
// directs Ann and Bo.
fn is_allowed(user_id: Str, role: Int = 0, make_edit: fn(edit State)) -> Bool {
  var before = State {}
  before.shows.insert("show", Show { ..show_by("dee"), cast: ["ann", "bo"] })
  var after = copy before, tx = saved_state.fake_tx(user_id, Moment.epoch(), role)
  make_edit(edit after)
  saved_state.run_rules(before, after, edit tx)
  tx.broken_rule is none  // It's an Error, whose text() is the rule's message, or else its name.
}

test "only staff can set someone else's name" {
  expect is_allowed("ann", current => current.names.put("ann", "Ann"))
  expect not is_allowed("bo", current => current.names.put("ann", "Ann"))
  expect is_allowed("bo", Role.staff.rank(), current => current.names.put("ann", "Ann"))
}

test "whoever starts a show directs it" {
  anns_show = show_by("ann")
  expect is_allowed("ann", current => current.shows.put("new", anns_show))
  expect not is_allowed("bo", current => current.shows.put("new", anns_show))
  expect not is_allowed("ann", current => current.shows.put("show", anns_show))
}

fn may_edit_show(user_id: Str, change: fn(edit Show)) -> Bool {
  is_allowed(user_id, current => { _ = current.shows.update("show", change) })
}

test "only the director changes a show, though actors come and go" {
  expect may_edit_show("dee", show => { show.title = "Dawn" })
  expect not may_edit_show(each("ann", "mal"), show => { show.title = "Dawn" })
  expect may_edit_show(each("dee", "ann"), show => { show.cast = ["bo"] })
  expect not may_edit_show(each("bo", "mal"), show => { show.cast = ["bo"] })
  expect is_allowed("dee", current => current.shows.remove("show"))
  expect not is_allowed("ann", current => current.shows.remove("show"))
}

test "nobody is put in a cast by someone else" {
  expect may_edit_show("cy", show => show.cast.push("cy"))
  expect not may_edit_show(each("dee", "ann"), show => show.cast.push("cy"))
}

test "only the director issues an invitation code" {
  invitation = Private("show", Invitation { code: "OPEN-SESAME" })
  expect is_allowed("dee", current => current.invitations.put("show", invitation))
  expect not is_allowed(each("ann", "mal"), current => current.invitations.put("show", invitation))
}
