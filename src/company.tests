import tasks
import test_tabs { BrowserTab, css, open_tab }
import server/scenarios { becomes_true, wait }
import ../share/samples { duet }
import ./account { join_by_form, joined, signed_in }
import ./helpers { cast_in, cast_of, on_stage, tracks_of, Troupe, troupe }
import ./main { play }
import ./reading { figures, starred }
import ./runs
import ./shows

with scenarios

test "friends join by the code, and nobody joins twice or acts in their own show" {
  play(() => {
    Troupe { id, dee, ann, .. } = troupe()
    joining = Server.company.join(dee.send(Server.company.code(id)).lower_ascii())
    expect ann.send(joining) == id and dee.send(joining) == id
    expect cast_of(ann, id) == ["Ann", "Bo"] and ann.send(Server.shows.mine()).size == 1
  })
}

test "when five friends race for the last four parts, one is told that the cast is full" {
  play(() => {
    Troupe { id, dee, .. } = troupe()
    joining = Server.company.join(dee.send(Server.company.code(id)))
    friends = ["Cy", "Ed", "Flo", "Gus", "Hal"].map(name => joined(name))
    replies = tasks.map_index(friends.size, i => friends[i].post_call(joining))
    expect replies.count(reply => reply.contains("cast is full")) == 1
    expect cast_of(dee, id).size == 6
  })
}

test "an actor who is dismissed loses the show, and can't come back with the old code" {
  play(() => {
    Troupe { id, dee, ann, .. } = troupe()
    old_code = dee.send(Server.company.code(id))
    dee.send(Server.company.dismiss(id, dee.send(Server.shows.playbill(id)).cast[0].id))
    expect cast_of(dee, id) == ["Bo"] and ann.send(Server.shows.mine()).is_empty()
    expect cast_of(ann, id) fails e and e.kind is :not_found
    expect ann.send(Server.company.join(old_code)) fails e and e.kind is :not_found
  })
}

test "an actor who races their dismissal, by leaving and rejoining, ends up out" {
  play(() => {
    Troupe { id, dee, bo, .. } = troupe()
    joining = Server.company.join(dee.send(Server.company.code(id)))
    racing = [
      dee.new_call(Server.company.dismiss(id, dee.send(Server.shows.playbill(id)).cast[1].id)),
      bo.new_call(Server.company.leave(id)),
      bo.new_call(joining),
    ]
    _ = simulate(only: [], () => tasks.map_index(3, i => racing[i].send().status()))
    expect cast_of(dee, id) == ["Ann"]
    expect bo.send(joining) fails e and e.kind is :not_found
  })
}

test "an actor who leaves can come back with the code until it's renewed, and then with the new one" {
  play(() => {
    Troupe { id, dee, ann, .. } = troupe()
    first_code = dee.send(Server.company.code(id))
    ann.send(Server.company.leave(id))
    expect ann.send(Server.company.join(first_code)) == id and cast_of(ann, id) == ["Bo", "Ann"]

    ann.send(Server.company.leave(id))
    dee.send(Server.company.renew_code(id))
    new_code = dee.send(Server.company.code(id))
    for guess in [
      copy first_code,
      "",
      copy id,
      invitation_code.from_secret(id),
      Text(new_code[..13]),
    ] {
      expect ann.send(Server.company.invitation(guess)) fails e and e.kind is :not_found
      expect ann.send(Server.company.join(guess)) fails e and e.kind is :not_found
    }

    expect first_code != invitation_code.from_secret(id)
    expect ann.send(Server.company.join(new_code)) == id
  })
}

test "only the director sees or renews the code, or dismisses anyone, and they can't leave" {
  play(() => {
    Troupe { id, dee, ann, .. } = troupe()
    bo_id = dee.send(Server.shows.playbill(id)).cast[1].id
    expect ann.send(Server.company.code(id)) fails e and e.kind is :forbidden
    expect ann.send(Server.company.renew_code(id)) fails e and e.kind is :forbidden
    expect ann.send(Server.company.dismiss(id, bo_id)) fails e and e.kind is :forbidden
    expect dee.send(Server.company.leave(id)) fails e and e.kind is :forbidden
    expect cast_of(signed_in("admin"), id) fails e and e.kind is :not_found
  })
}

// ## Through the page

test "a friend follows the director's link, signs up, and appears on the stage" with test_tabs {
  play(() => {
    dee = joined("Dee")
    id = dee.send(Server.shows.create("Dusk", duet()))
    desk = dee.open_tab("/shows/{id}")
    desk.click("Copy the link")
    link: Text = "/join/{dee.send(Server.company.code(id))}"
    expect desk.copied() is some(copied) and copied.starts_with("http") and copied.ends_with(link)

    tab = open_tab(link)
    join_by_form(tab, "Ann")
    expect tab.is_visible("Dee invites you to act in")
    tab.click("Join the cast")
    expect tab.address() == "/shows/{id}" and not tab.is_visible("Invite your friends")
    expect becomes_true(2s, () => desk.texts(css(".actor text")) == ["A", "2"])
    expect desk.is_visible("With 1 of 2 parts cast, some cues may be out of reach.")
  })
}

test "a code can be typed, and one that has been replaced is explained" with test_tabs {
  play(() => {
    Troupe { id, dee, .. } = troupe()
    (old_code, tab) = (dee.send(Server.company.code(id)), joined("Cy").open_tab("/"))
    tab.type("Invitation code", old_code)
    tab.click("Find it")
    expect tab.is_visible("With Ann, Bo")
    dee.open_tab("/shows/{id}").click("New code")
    tab.reload()
    expect tab.has_text(css("h1"), "That code doesn't open any show.")
  })
}

test "the copied link can be pasted for the code, until that's replaced" with test_tabs {
  play(() => {
    Troupe { id, dee, .. } = troupe()
    (desk, tab) = (dee.open_tab("/shows/{id}"), joined("Cy").open_tab("/"))
    desk.click("Copy the link")
    is_replaced = each(false, true)
    if is_replaced { desk.click("New code") }
    tab.paste("Invitation code", "{desk.copied() else never} ")
    tab.click("Find it")
    if is_replaced {
      expect tab.has_text(css("h1"), "That code doesn't open any show.")
    } else {
      expect tab.is_visible("Dee invites you to act in")
      tab.click("Join the cast")
      expect cast_of(dee, id) == ["Ann", "Bo", "Cy"]
    }
  })
}

// Gives the address that this leads to, and all that the page then says.
fn finding(tab: BrowserTab, pasted: Str) -> (Text, List<Text>) {
  tab.visit("/")
  wait(1s)
  tab.type("Invitation code", "")
  tab.paste("Invitation code", pasted)
  tab.click("Find it")
  (tab.address(), tab.texts(css("main")))
}

// A tab that leaves the site fails its test.
test "any link works just as its code does" with test_tabs {
  play(() => {
    Troupe { id, dee, .. } = troupe()
    tab = joined("Cy").open_tab("/")
    good = dee.send(Server.company.code(id))
    code: Text = each(good, good.replace("-", " "), "K7QM-2X9D-HT4B", "", "..", "//evil.example")
    for link in [
      "https://app.example/join/CODE",
      "\u{a0} app.example:8080/join/CODE/ \u{a0}",
      "//evil.example/join/CODE?from=/join/mail",
      "http://join/join/CODE#top",
    ] {
      expect finding(tab, link.replace("CODE", code.percent_encode())) == finding(tab, code)
    }
  })
}

test "a blank code is asked for again" with test_tabs {
  play(() => {
    tab = joined("Cy").open_tab("/")
    tab.type("Invitation code", " ")
    tab.click("Find it")
    expect tab.is_visible("Enter the code that you were sent.")
  })
}

test "whatever is typed for a code, its refusal is explained" with test_tabs {
  play(() => {
    tab = joined("Cy").open_tab("/")
    pieces: List<Text> = [".", " ", "/", "\\", "%", "?", "#", "\u{a0}", "é", "K7"]
    first = each(pieces)
    for second in pieces {
      tab.visit("/")
      wait(1s)
      tab.type("Invitation code", first + second)
      tab.click("Find it")
      expect tab.is_visible("Enter the code that you were sent.")
        or tab.has_text(css("h1"), "That code doesn't open any show.")
    }
  })
}

test "when one actor leaves, the next takes their entrance, and can be dismissed" with test_tabs {
  play(() => {
    Troupe { id, dee, ann, .. } = troupe()
    tab = ann.open_tab("/shows/{id}/company")
    expect tab.texts(css(".cast small")) == ["Enters on A1", "Enters on E1"]
    tab.click("Leave the company")
    tab.click("Leave")
    expect tab.is_visible("The stage is dark")

    desk = dee.open_tab("/shows/{id}/company")
    expect desk.texts(css(".cast b, .cast small")) == ["Bo", "Enters on A1"]
    desk.click("Dismiss Bo")
    desk.click(css("dialog .danger"))
    expect desk.is_visible("Nobody has joined yet.")
  })
}

test "an actor with no entrance is told so, isn't in their rehearsal, and can't set the scene"
    with test_tabs {
  play(() => {
    Troupe { id, dee, .. } = troupe()
    tab = cast_in(dee, id, "Cy").open_tab("/shows/{id}/company")
    expect tab.texts(css(".cast small")) == ["Enters on A1", "Enters on E1", "Needs an entrance"]
    tab.click("Rehearse")
    expect figures(tab, "actor") == "Ann on A1, Bo on E1" and starred(tab) == []
    tab.visit("/shows/{id}/scene")
    expect tab.is_visible("Only Dee can set the scene.")
  })
}

test "an actor can't dodge their dismissal by leaving while the director is asked" with test_tabs {
  play(() => {
    Troupe { id, dee, bo, .. } = troupe()
    (old_code, desk) = (dee.send(Server.company.code(id)), dee.open_tab("/shows/{id}/company"))
    desk.click("Dismiss Bo")
    bo.send(Server.company.leave(id))
    wait(2s)
    expect desk.is_visible("Dismiss Bo?")
    desk.click(css("dialog .danger"))
    expect bo.send(Server.company.join(old_code)) fails e and e.kind is :not_found
  })
}

test "the director's answer holds, whoever comes and goes while they're asked" with test_tabs {
  play(() => {
    Troupe { id, dee, ann, bo } = on_stage()
    joining = Server.company.join(dee.send(Server.company.code(id)))
    desk = dee.open_tab("/shows/{id}/company")
    desk.click("Dismiss Bo")
    for _ in 0..each(0..=3) {
      (name, actor) = if each(true, false) { ("Ann", ann) } else { ("Bo", bo) }
      if cast_of(dee, id).has(name) {
        actor.send(Server.company.leave(id))
      } else {
        _ = actor.send(joining)
      }

      wait(2s)
    }

    cast = cast_of(dee, id)
    if each(true, false) {
      desk.click(css("dialog .danger"))
      expect cast_of(dee, id) == cast.filter(name => name != "Bo")
      expect bo.send(joining) fails e and e.kind is :not_found
    } else {
      desk.click("Cancel")
      expect cast_of(dee, id) == cast and bo.send(joining) == id
    }

    expect desk.texts(css("dialog, [role=alert], .toasts")).all(text => text.is_empty())
  })
}

test "each dismissal goes through on a slow connection, though the director moves on"
    with test_tabs {
  play(() => {
    Troupe { id, dee, .. } = troupe()
    desk = dee.open_tab("/shows/{id}/company")
    desk.set_network(:late_request(5s))
    for name in ["Ann", "Bo"] {
      desk.click("Dismiss {name}")
      desk.click(css("dialog .danger"))
      wait(1s)
    }

    desk.click("Stage")
    wait(20s)
    expect cast_of(dee, id).is_empty()
  })
}

test "when the director closes a show, an actor who is looking at it is told" with test_tabs {
  play(() => {
    Troupe { id, dee, ann, .. } = troupe()
    (desk, tab) = (dee.open_tab("/shows/{id}/company"), ann.open_tab("/shows/{id}"))
    desk.click("Close the show for good")
    desk.click("Close it")
    expect desk.is_visible("The stage is dark")
    expect becomes_true(5s, () => tab.has_text(css("h1"), "That show has closed"))
  })
}

test "the page asks before what can't be undone, and takes no for an answer" with test_tabs {
  play(() => {
    show = on_stage()
    for (person, screen, button) in [
      (copy show.dee, "Stage", "Call beat 1"),
      (copy show.dee, "Stage", "Stop the run"),
      (copy show.dee, "Company", "Dismiss Bo"),
      (copy show.dee, "Company", "Close the show for good"),
      (copy show.ann, "Company", "Leave the company"),
    ] {
      tab = person.open_tab("/shows/{show.id}")
      tab.click(screen)
      tab.click(button)
      tab.click("Cancel")
      wait(1s)
      expect cast_of(show.dee, show.id) == ["Ann", "Bo"] and tracks_of(show) == ["A1", "E1"]
      expect show.dee.send(Server.runs.latest(show.id))?.is_over == false
    }
  })
}
