// Trying a scene alone, through the page.
import test_tabs { BrowserTab, css, open_tab }
import server/scenarios { becomes_true, wait }
import ../share/prompt_book { Book }
import ../share/samples { book_of, cue_of, duet_book, other_winning_steps, winning_steps }
import ../share/square { at }
import ./books
import ./helpers { on_stage, revise, saved_book, tracks_of, troupe, with_book }
import ./main { play }
import ./reading { book_status, figures, pick, score_card }

with scenarios

test "a rehearsal follows the rules, can be undone, and leaves the real run alone" with test_tabs {
  play(() => {
    show = on_stage()
    tab = show.ann.open_tab("/shows/{show.id}/rehearse")
    tab.click("Move Bo first")
    pick(tab, "D1 B1  C1 C1")
    expect tab.has_text(css(".toasts"), "Ann has just claimed C1.")
    pick(tab, "D2")
    expect score_card(tab)[0] == "1 of 2 hit"
    tab.click("Undo")
    expect score_card(tab)[0] == "0 of 2 hit" and tab.is_visible("Bo's step for beat 2")
    expect tracks_of(show) == ["A1", "E1"]
  })
}

test "a rehearsal starts over if the director changes the scene" with test_tabs {
  play(() => {
    show = troupe()
    tab = show.ann.open_tab("/shows/{show.id}/rehearse")
    pick(tab, "B1 D1")
    revise(show.dee, show.id, it => it.entrances.truncate(1))
    expect becomes_true(2s, () => figures(tab, "actor") == "Ann on A1")
  })
}

test "a visitor can win the practice scene, and move on to a harder one" with test_tabs {
  play(() => {
    tab = open_tab("/")
    tab.click("Try it alone first")
    pick(tab, "B2 C2  C1 D1 E1")
    tab.click("Stand still")
    pick(tab, "E2 E3 D3 C3")
    expect tab.is_visible("The company hit 3 of 3 cues.")
    tab.click("Tricky")
    expect score_card(tab)[0] == "0 of 4 hit"
  })
}

// ## Replacing the book

const keep = "Keep as the prompt book"

// Says what the director is being asked, if anything.
fn question(desk: BrowserTab) -> Text { desk.texts(css("dialog :is(h2, p)")).join(" ") }

fn asks_about(books: Size, rehearsals: Size) -> Text {
  (was, now) = (books.with_noun("actor", "actors"), rehearsals.with_noun("actor", "actors"))
  "Replace the prompt book? The book is for {was}, and this rehearsal has {now}."
    + " If you replace it, only a run with {now} can be prompted."
}

// They stand on A3, and take their turn after Bo.
fn with_a_third_actor(steps: Str) -> Text {
  steps.split_text("  ").map(beat => "{beat} A3").join("  ")
}

test "the director is asked before a rehearsal for three replaces a book for two" with test_tabs {
  play(() => {
    show = with_book()
    revise(show.dee, show.id, it => it.entrances.push(at("A3")))
    desk = show.dee.open_tab("/shows/{show.id}/rehearse")
    pick(desk, with_a_third_actor(winning_steps))
    desk.click(keep)
    expect book_status(desk) == "Can be won with 2 actors" and question(desk) == asks_about(2, 3)
    desk.click("Cancel")
    wait(2s)
    expect saved_book(show) == duet_book() and desk.is_visible("A standing ovation!")
    desk.click(keep)
    desk.click("Replace it")
    expect book_status(desk) == "Can be won with 3 actors"

    desk.click("Start over")
    pick(desk, with_a_third_actor(other_winning_steps))
    wait(2s)
    desk.click(keep)
    expect question(desk) == "" and saved_book(show)?.tracks[1][1] == at("D1")
  })
}

// When the show gets the book that a rehearsal would replace, as from another tab or a winning run.
type Timing = beforehand | unseen | after_the_press | while_asked

test "a rehearsal replaces a book for a different number only once that's been asked about"
    with test_tabs {
  play(() => {
    show = troupe()
    (actors, timing) = (each(1, 2, 3), each(Timing.all))
    steps = book_of(["A1 B1", "E1", "A3"])
    keeping =
      [1, 2, 3].map(count => Server.books.keep(show.id, Book { tracks: steps.tracks[..count] }))
    revise(show.dee, show.id, it => {
      it.entrances.push(at("A3"))
      it.cues = [cue_of("Step", 1, "B1")]
    })

    desk = show.dee.open_tab("/shows/{show.id}/rehearse")
    pick(desk, "B1 E2 A3")
    match timing {
      :beforehand => {}
      :unseen => desk.set_network(:offline)
      :after_the_press => {
        desk.set_network(:late_request(3s))
        desk.click(keep)
      }
      :while_asked => {
        _ = show.dee.send(keeping[if actors == 1 { 1 } else { 0 }])
        desk.click(keep)
      }
    }

    _ = show.dee.send(keeping[actors - 1])
    wait(1s)
    if timing is :unseen { expect book_status(desk) == "No prompt book yet" }
    if timing is :beforehand | :unseen { desk.click(keep) }
    if timing is :while_asked { desk.click("Replace it") }
    desk.set_network(:ok)
    wait(5s)

    if actors != 3 {
      expect saved_book(show)?.tracks.size == actors
      expect question(desk) == asks_about(actors, 3)
      desk.click("Replace it")
    }

    expect question(desk) == "" and saved_book(show) == book_of(["A1 B1", "E1 E2", "A3 A3"])
  })
}
