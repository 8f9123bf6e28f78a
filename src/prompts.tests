import calls { ExportCall }
import tasks
import test_tabs { BrowserTab, css }
import server/scenarios { TestClient, becomes_true, wait }
import ../share/prompt_book { Book }
import ../share/samples { book_of, cue_of, duet, duet_book, losing_steps }
import ../share/square { at, squares }
import ./books
import ./company
import ./helpers {
  cast_in, on_book, on_stage, perform, prompted_step, revise, saved_book, stepping, tracks_of,
  Troupe, with_book,
}
import ./history
import ./main { play }
import ./pencil
import ./reading { figures, prompt_lines, score_card, squares_with, starred }
import ./runs

with scenarios

fn prompting(show: Troupe, beat: Int) -> ExportCall<()> { Server.prompts.give(show.id, 1, beat) }

// What Ann is sent of a run's prompts.
fn lines_sent(show: Troupe, number: Int = 1) -> List<Text> {
  run = show.ann.send(Server.history.replay(show.id, number))
  run.prompts.flat_map(given => given.fillers.map(it => "{it.mark.name()}: {it.who(run.cast)}"))
}

test "a prompt counts once, outlasts a restart, and stays with its own run" {
  play(() => {
    show = with_book()
    revise(show.dee, show.id, it => it.cues.push(cue_of("Hold", 6, "B2")))
    show.dee.send(Server.runs.start(show.id))
    for _ in 0..2 { show.dee.send(prompting(show, 4)) }
    expect lines_sent(show) == ["C1: Ann's shadow", "B2: Ann", "E2: Bo"]
    show.dee.send(prompting(show, 6))
    expect show.ann.send(prompting(show, 2)) fails e and e.kind is :forbidden
    expect tracks_of(show) == ["A1", "E1"]

    perform(show, "B1 E2  C1 D2")
    expect show.dee.send(prompting(show, 2)) fails e
      and e.message == "“Meet” has already been played."
    show.dee.send(Server.runs.stop(show.id, 1))
    scenarios.kill()
    scenarios.start([])
    show.dee.send(Server.runs.start(show.id))
    expect lines_sent(show) == ["C1: Ann's shadow", "B2: Ann", "E2: Bo", "B2: Ann"]
    expect lines_sent(show, number: 2) == []
    expect show.ann.send(Server.history.list(show.id)).map(run => run.prompts) == [0, 2]
  })
}

test "a prompt needs a cue, and a run that's going" {
  play(() => {
    show = on_book()
    expect show.dee.send(prompting(show, each(-1, 0, 3, 25))) fails e and e.kind is :invalid
    show.dee.send(Server.runs.stop(show.id, 1))
    expect show.dee.send(prompting(show, 4)) fails e and e.message.contains("already come down")
  })
}

test "a run keeps its book though the show loses or replaces it" {
  play(() => {
    show = on_book()
    if each(true, false) {
      revise(show.dee, show.id, it => it.scenery.push(at("B1")))
      expect saved_book(show) is none
    } else {
      revise(show.dee, show.id, it => it.cues.truncate(1))
      _ = show.dee.send(Server.books.keep(show.id, book_of(["A1 A2 B2 B1 C1", "E1 E2"])))
    }

    show.dee.send(prompting(show, 2))
    expect lines_sent(show) == ["A1: Ann's shadow", "C1: Ann", "D2: Bo"]
  })
}

test "a book that's kept after the curtain rises doesn't reach that run" {
  play(() => {
    show = on_stage()
    _ = show.dee.send(Server.books.keep(show.id, duet_book()))
    expect show.dee.send(prompting(show, 4)) fails e and e.message == "That run has no prompt book."
  })
}

// Cy has joined and has an entrance, so the first run has one actor too many for the book.
fn outgrown() -> Troupe {
  show = with_book()
  revise(show.dee, show.id, it => it.entrances.push(at("A3")))
  _ = cast_in(show.dee, show.id, "Cy")
  show.dee.send(Server.runs.start(show.id))
  show
}

test "a run doesn't take a book that's for fewer actors than it has, or more" {
  play(() => {
    show = outgrown()
    expect show.dee.send(prompting(show, 4)) fails e and e.message == "That run has no prompt book."
    for actor in [copy show.ann, copy show.bo] { actor.send(Server.company.leave(show.id)) }
    show.dee.send(Server.runs.start(show.id))
    expect show.dee.send(Server.prompts.give(show.id, 2, 4)) fails e
      and e.message == "That run has no prompt book."
  })
}

test "prompts that race each other and their cue's last step count once at most" {
  play(() => {
    show = on_book()
    perform(show, "B1 E2  C1")
    racing = [
      show.dee.new_call(prompting(show, 2)),
      show.dee.new_call(prompting(show, 2)),
      show.bo.new_call(stepping(show, 2, "D2")),
    ]
    statuses = simulate(only: [], () => tasks.map_index(3, i => racing[i].send().status()))
    expect statuses[2] == 200 and statuses.all(status => status == 200 or status == 400)
    expect lines_sent(show).size == if statuses[..2].has(200) { 3 } else { 0 }
    expect tracks_of(show) == ["A1, B1, C1", "E1, E2, D2"]
  })
}

// ## Through the page

fn late_lines(tab: BrowserTab) -> List<Text> {
  tab.texts(css(".prompt-lines li:has(.badge) :is(.names, .badge)"))
}

test "the whole company reads a prompt at once, and again in the replay" with test_tabs {
  play(() => {
    show = on_book()
    (desk, tab) = (show.dee.open_tab("/shows/{show.id}"), show.ann.open_tab("/shows/{show.id}"))
    expect desk.count(css(".prompt-button")) == 2 and tab.count(css(".prompt-button")) == 0
    desk.double_click("Prompt Bow on beat 4")
    bow: List<Text> = ["C1: Ann's shadow", "B2: Ann", "E2: Bo"]
    expect becomes_true(2s, () => prompt_lines(tab) == bow and prompt_lines(desk) == bow)
    expect tab.texts(css("li:has(.prompt-lines) .cue b")) == ["Bow"]
    expect desk.count(css(".prompt-button")) == 1 and desk.count(css(".no-prompts")) == 0

    perform(show, "B1 E2  C1 D2")
    expect becomes_true(2s, () => desk.count(css(".prompt-button")) == 0)
    show.dee.send(Server.runs.stop(show.id, 1))
    show.dee.send(Server.runs.start(show.id))
    expect becomes_true(2s, () => prompt_lines(tab) == [])
    tab.click("Runs")
    expect tab.texts(css("tbody td:nth-child(3)")) == ["0", "1"]
    tab.click("Run 1")
    expect prompt_lines(tab) == bow
  })
}

// Lists the labels on one kind of tag, as in "C1 a, B2 A", with a shadow's in lower case.
fn labels(tab: BrowserTab, tag: Str) -> Text {
  tab.texts(css(".square:has(.{tag} .filler) .name"))
    .map(name => {
      label = "[data-square={name}] .{tag} .filler"
      text = tab.texts(css(label))[0]
      "{name} {if tab.count(css("{label}.by-shadow")) > 0 { text.lower_ascii() } else { text }}"
    })
    .join(", ")
}

test "a prompted cue's marks have labels, whether it's the cue at hand or the one after"
    with test_tabs {
  play(() => {
    show = on_book()
    show.dee.send(prompting(show, 4))
    tab = show.bo.open_tab("/shows/{show.id}")
    expect labels(tab, "due") == "" and labels(tab, "chalk") == "C1 a, B2 A, E2 B"
    show.dee.send(prompting(show, 2))
    expect becomes_true(2s, () => labels(tab, "due") == "A1 a, C1 A, D2 B")
    tab.click("Look at beat 4")
    expect labels(tab, "due") == "C1 a, B2 A, E2 B" and labels(tab, "chalk") == ""
  })
}

test "the key explains both kinds of tag just while a run has a prompt, and in its replay"
    with test_tabs {
  play(() => {
    show = on_book()
    tab = show.bo.open_tab("/shows/{show.id}")
    expect not tab.screen().lower_ascii().contains("prompt")
    show.dee.send(prompting(show, 4))
    meanings: List<Text> = [
      "Example prompt: actor A fills that mark on beat 4",
      "Example prompt: A's shadow fills that mark on beat 4",
    ]
    expect becomes_true(2s, () => tab.texts(css(".prompt-key .meaning")) == meanings)
    expect tab.texts(css(".prompt-key :is(.filler, .word)")) == ["A", "4", "A", "4"]
    expect tab.texts(css(".prompt-key li:has(.by-shadow) .meaning")) == meanings[1..]

    show.dee.send(Server.runs.stop(show.id, 1))
    show.dee.send(Server.runs.start(show.id))
    expect becomes_true(2s, () => tab.count(css(".prompt-key")) == 0)
    tab.visit("/shows/{show.id}/runs/1")
    expect tab.texts(css(".prompt-key .meaning")) == meanings
  })
}

test "the key to a prompt on beat 1 says that its tags are examples, and has no shadow until beat 2"
    with test_tabs {
  play(() => {
    show = prompted_step(1)
    tab = show.ann.open_tab("/shows/{show.id}{each("", "/runs/1")}")
    expect prompt_lines(tab) == ["B1: Ann"]
    expect tab.texts(css(".prompt-key .meaning")) == [
      "Example prompt: actor A fills that mark on beat 2",
      "Example prompt: A's shadow fills that mark on beat 2",
    ]
  })
}

test "whichever beat is prompted, each tag in the key is called an example, and could happen"
    with test_tabs {
  play(() => {
    show = prompted_step(each(1..=24))
    for screen in ["", "/runs/1"] {
      tab = show.bo.open_tab("/shows/{show.id}{screen}")
      for (kind, earliest) in [(".by-shadow", 2), (".filler:not(.by-shadow)", 1)] {
        [beat, meaning] =
          tab.texts(css(".prompt-key li:has({kind}) :is(.word, .meaning)")) else never
        expect beat.to_int() is some(number) and earliest <= number <= 24
        expect meaning.starts_with("Example") and meaning.ends_with("on beat {beat}")
      }
    }
  })
}

test "a line says that it's too late after a committed step, until its cue is played"
    with test_tabs {
  play(() => {
    show = on_book()
    for beat in [2, 4] { show.dee.send(prompting(show, beat)) }
    tab = show.bo.open_tab("/shows/{show.id}")
    show.ann.send(Server.pencil.draw(show.id, 1, squares("A1 A2")))
    wait(2s)
    expect prompt_lines(tab).size == 6 and late_lines(tab) == []
    for step in [(copy show.ann, "A2"), (copy show.bo, "D1")] {
      step.0.send(stepping(show, 1, step.1))
      wait(2s)
      expect late_lines(tab) == ["C1: Ann", "too late", "C1: Ann's shadow", "too late"]
    }

    perform(show, "B2 D2")
    wait(2s)
    expect prompt_lines(tab).size == 6 and late_lines(tab) == ["C1: Ann's shadow", "too late"]
  })
}

test "in a run without a book, just the director is told why they can't prompt" with test_tabs {
  play(() => {
    has_book = each(true, false)
    show = if has_book { outgrown() } else { on_stage() }
    desk = show.dee.open_tab("/shows/{show.id}")
    reason = "You can't prompt, since the curtain rose with no prompt book for"
    expect desk.texts(css(".no-prompts, .prompt-button")) == [
      if has_book { "{reason} 3 actors. The book is for 2 actors." } else { "{reason} 2 actors." },
    ]
    expect show.ann.open_tab("/shows/{show.id}").count(css(".no-prompts")) == 0
  })
}

// ## The solution

fn solution_for(reader: TestClient, show: Troupe) -> Book {
  Book { tracks: reader.send(Server.prompts.solution(show.id, 1)).performance.tracks }
}

test "a solution waits for the run's end and the director, and then is the whole company's" {
  play(() => {
    show = on_book()
    showing = Server.prompts.show_solution(show.id, 1)
    revise(show.dee, show.id, it => it.scenery.push(at("B1")))
    expect show.dee.send(showing) fails e and e.message.contains("once the run is over")
    show.dee.send(Server.runs.stop(show.id, 1))
    expect show.ann.send(showing) fails e and e.kind is :forbidden
    expect solution_for(show.ann, show) fails e and e.kind is :forbidden

    for _ in 0..2 { show.dee.send(showing) }
    scenarios.kill()
    scenarios.start([])
    expect solution_for(show.ann, show) == duet_book()
    expect show.ann.send(Server.prompts.solution(show.id, 1)).performance.scene == duet()
    listed = show.ann.send(Server.history.list(show.id))
    expect listed.map(run => "{run.ending.label}, {run.hit} of {run.cues}") == ["Stopped, 0 of 2"]

    expect solution_for(cast_in(show.dee, show.id, "Cy"), show) == duet_book()
    show.bo.send(Server.company.leave(show.id))
    expect solution_for(show.bo, show) fails e and e.kind is :not_found
  })
}

test "showing one run's solution doesn't show the next's" {
  play(() => {
    show = on_book()
    perform(show, losing_steps)
    show.dee.send(Server.prompts.show_solution(show.id, 1))
    show.dee.send(Server.runs.start(show.id))
    show.dee.send(Server.runs.stop(show.id, 2))
    expect show.ann.send(Server.prompts.solution(show.id, 2)) fails e and e.kind is :forbidden
  })
}

test "a run without a book has no solution" with test_tabs {
  play(() => {
    show = outgrown()
    show.dee.send(Server.runs.stop(show.id, 1))
    expect show.dee.send(Server.prompts.show_solution(show.id, 1)) fails e
      and e.message == "That run has no prompt book."
    expect not show.dee.open_tab("/shows/{show.id}").is_visible("Show the solution")
  })
}

test "the director is asked before showing the solution, at the curtain call or in the replay"
    with test_tabs {
  play(() => {
    show = on_book()
    address = "/shows/{show.id}{each("", "/runs/1")}"
    (desk, tab) = (show.dee.open_tab(address), show.ann.open_tab(address))
    expect not desk.is_visible("Show the solution")
    revise(show.dee, show.id, it => it.scenery.push(at("B1")))
    show.dee.send(Server.runs.stop(show.id, 1))
    wait(2s)
    desk.click("Show the solution")
    desk.click("Cancel")
    wait(2s)
    expect not tab.is_visible("See the solution") and not tab.is_visible("Show the solution")
    desk.click("Show the solution")
    desk.click("Show it")
    expect becomes_true(2s, () => tab.is_visible("See the solution"))

    tab.click("See the solution")
    expect tab.is_visible("The solution to run 1, not what was played")
    expect squares_with(tab, "scenery") == "C2"
    tab.click("Look at beat 2")
    expect tab.is_visible("Solution · Beat 2") and figures(tab, "actor") == "Ann on C1, Bo on D2"
    tab.click("See what was played")
    expect score_card(tab) == ["0 of 2 hit", "Not played", "Not played"]
  })
}

test "a solution has its own score and an actor's star, but none of the run's prompts"
    with test_tabs {
  play(() => {
    show = on_book()
    show.dee.send(prompting(show, 4))
    show.dee.send(Server.runs.stop(show.id, 1))
    show.dee.send(Server.prompts.show_solution(show.id, 1))
    tab = show.bo.open_tab("/shows/{show.id}/runs/1/solution")
    expect score_card(tab)[0] == "2 of 2 hit" and starred(tab) == ["Bo on E2"]
    expect prompt_lines(tab) == [] and tab.count(css(".prompt-key")) == 0
    tab.click("See what was played")
    expect prompt_lines(tab) == ["C1: Ann's shadow", "B2: Ann", "E2: Bo"]
    expect tab.count(css(".prompt-key")) == 1 and score_card(tab)[0] == "0 of 2 hit"
  })
}
