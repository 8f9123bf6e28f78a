import test_tabs { css }
import server/scenarios { wait }
import ../share/samples { losing_steps, winning_steps }
import ./helpers { cast_in, on_stage, perform, Troupe, troupe }
import ./main { play }
import ./reading { figures, score_card }
import ./runs

with scenarios

test "each run is listed with its score, and can be replayed" with test_tabs {
  play(() => {
    show = on_stage()
    for steps in [losing_steps, winning_steps] {
      perform(show, steps)
      show.dee.send(Server.runs.start(show.id))
    }

    show.dee.send(Server.runs.stop(show.id, 3))
    show.dee.send(Server.runs.start(show.id))
    tab = show.bo.open_tab("/shows/{show.id}/runs")
    expect tab.texts(css("tbody a")) == ["Run 4", "Run 3", "Run 2", "Run 1"]
    expect tab.texts(css("tbody td:nth-child(2)")) == ["0 of 2", "0 of 2", "2 of 2", "1 of 2"]
    expect tab.texts(css("tbody .badge"))
      == ["Under way", "Stopped", "Standing ovation", "Finished"]

    tab.click("Run 1")
    expect score_card(tab) == ["1 of 2 hit", "Hit", "Missed"]
    tab.click("Replay")
    expect figures(tab, "actor") == "Ann on A1, Bo on E1"
    wait(2500ms)
    expect figures(tab, "actor") == "Ann on C1, Bo on D2"
  })
}

test "the latest hundred runs are listed, even for someone who joined after them" {
  play(() => {
    Troupe { id, dee, .. } = troupe()
    expect dee.send(Server.history.list(id)).is_empty()
    for number in 1..=101 {
      dee.send(Server.runs.start(id))
      dee.send(Server.runs.stop(id, number))
    }

    latecomer = cast_in(dee, id, "Cy")
    listed = latecomer.send(Server.history.list(id))
    expect listed.map(run => run.number) == List.filled_by(100, age => 101 - age)
    expect listed.all(run => run.cast == "Ann, Bo")
    expect latecomer.send(Server.history.replay(id, 2)).number == 2
  })
}
