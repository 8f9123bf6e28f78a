import calls { Edit }
import server/access_test { Customer }
import server/scenarios { anonymous }
import server/two_worlds
import ../share/samples { duet, duet_book, trio_book }
import ../share/scene { Scene }
import ../share/square { at, squares }
import ./account { joined, signed_in }
import ./company
import ./helpers { cast_in, troupe }
import ./main { play }
import ./people { invited }
import ./shows { Script }
import ./books
import ./prompts
import ./runs
import ./pencil
import ./whispers

// This fails if a user can see or change what's another's, or use what's only for staff. It finds
// each export by itself.
test "each route keeps users apart" with scenarios {
  set_time_limit(5m)
  access_test.run(play, set_up_users, [
    :shared("/_calls/account/join"),
    :shared("/_calls/reset/*"),
    :shared_input("/_calls/company/invitation /_calls/company/join", "code"),
  ])
}

// The test above lets a `:shared` route send anything. This one plays a scene twice, changing only
// a secret, and fails if any route then sends an outsider something different.
test "only staff can tell what a member's email address is" with scenarios {
  set_time_limit(5m)
  two_worlds.run(play, worlds => {
    (admin, (bo, _)) = (signed_in("admin"), invited("bo"))
    _ = bo.send(Server.shows.create("Dusk", duet()))
    _ = worlds.secretly_either(
      owner: admin,
      outsiders: [bo, anonymous()],
      () => admin.post_call(Server.people.invite("Ann", "ann@example.com", :member)),
      () => admin.post_call(Server.people.invite("Ann", "amy@example.com", :member)),
    )
  })
}

test "a stranger or an admin can't tell that a company is performing or whispering" with scenarios {
  set_time_limit(5m)
  two_worlds.run(play, worlds => {
    (show, stranger, admin) = (troupe(), joined("Mal"), signed_in("admin"))
    _ = stranger.send(Server.shows.create("Dawn", duet()))

    // Outsiders try every word in the scene, and whoever has the current code may rightly join.
    show.dee.send(Server.company.renew_code(show.id))
    _ = worlds.secretly(owner: show.ann, outsiders: [stranger, admin, anonymous()], () => {
      show.dee.send(Server.runs.start(show.id))
      show.ann.send(Server.runs.step(show.id, 1, 1, at("B1")))
      show.ann.post_call(Server.whispers.send(show.id, "Go left"))
    })
  })
}

// List what a lower role may use after `except`, so that a route that's added later is refused too.
const only_for_admins = """
  /_calls/people/* except /_calls/people/list /_calls/people/invite /_calls/people/withdraw
  /_calls/people/set_disabled
  """

// This is called for each of two users, on one server. If the test can't make an export work, it
// prints a line to add here, and a release waits for that.
fn set_up_users(name: Str) -> Customer {
  (user, signed_out, admin) = (joined(name), joined("old-{name}"), signed_in("admin"))
  expect signed_out.post("/_calls/sign_out", "").status() == 204
  ((clerk, _), (leaver, leaver_id)) =
    (invited("clerk-{name}", :staff), invited("left-{name}", :staff))
  trio = Scene { ..duet(), entrances: squares("A1 E1 A3") }
  show_id = user.send(Server.shows.create("{name}'s show", duet(), duet_book()))
  script = Script { title: "{name}'s show", scene: duet() }
  revised = Script { ..script, scene: trio, new_book: trio_book() }
  _ = user.send(Server.shows.revise(show_id, Edit.of(script, revised)))
  _ = user.send(Server.books.keep(show_id, trio_book(), 2))
  actor = cast_in(user, show_id, "actor-{name}")
  (dismissed, dismissed_id) = invited("dismissed-{name}")
  for person in [copy dismissed, copy leaver] {
    _ = person.send(Server.company.join(user.send(Server.company.code(show_id))))
  }

  user.send(Server.runs.start(show_id))
  user.send(Server.runs.stop(show_id, 1))
  user.send(Server.prompts.show_solution(show_id, 1))
  user.send(Server.runs.start(show_id))
  user.send(Server.prompts.give(show_id, 2, 4))
  user.send(Server.runs.call_beat(show_id, 2, 1))
  actor.send(Server.runs.step(show_id, 2, 2, at("B1")))
  actor.send(Server.pencil.draw(show_id, 2, squares("A1 A1 B1 C1")))
  user.send(Server.whispers.send(show_id, "Places, says {name}"))
  Customer {
    people: [copy user, actor],
    staff: [copy admin, copy clerk],  // They may see every user's data.
    staff_only: ["/_calls/people/*"],
    refused: [(signed_out, "/_calls/account/my_name"), (clerk, only_for_admins)],
    leavers: [
      (leaver, admin.new_call(Server.people.set_disabled(leaver_id, true))),
      (dismissed, user.new_call(Server.company.dismiss(show_id, dismissed_id))),
    ],
  }
}
