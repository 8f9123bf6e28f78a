import server/scenarios
import ./main { play }

with scenarios

const has_a_case = """
  company/code company/renew_code company/leave company/dismiss history/list history/replay
  pencil/draw runs/latest runs/start runs/step runs/call_beat runs/stop shows/playbill shows/revise
  shows/close whispers/recent whispers/send
  """

const takes_no_show_id = """
  account people reset live session sign_out company/invitation company/join shows/create shows/mine
  """

// If this fails for a new export, give it a case in `Call` if it takes a show's id, and list it.
test "the proof about outsiders leaves out no export" {
  play(() => {
    listed = has_a_case.words().list() + takes_no_show_id.words().list()
    for (_, path) in scenarios.served_routes() {
      name = path.strip_prefix("/_calls/") else continue
      expect listed.has(name) or listed.has(name.cut('/').0)
    }
  })
}
