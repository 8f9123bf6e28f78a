// Proves that a show's id tells an outsider nothing. Nothing calls this code: `stet prove` proves
// it.
import calls { CallError, Edit }
import server/backend { Tx, User }
import ../share/performance { Track }
import ../share/prompt_book { Book }
import ../share/square { Square }
import ./books
import ./company
import ./copies
import ./history
import ./pencil
import ./prompts
import ./runs
import ./shows { Script, Title }
import ./state { State, WhisperText }
import ./whispers

// Every export that takes a show's id, with its other arguments. Add a case for each new one.
pub type Call =
  | playbill
  | code
  | latest_run
  | list_runs
  | replay(number: Int)
  | recent_whispers
  | revise(Edit<Script>)
  | close
  | renew_code
  | leave
  | dismiss(actor_id: Text)
  | start
  | step(number: Int, beat: Size, to: Square)
  | call_beat(number: Int, beat: Size)
  | stop(number: Int)
  | draw(number: Int, route: Track)
  | whisper(WhisperText)
  | current_book
  | keep_book(book: Book, replacing: Size?)
  | prompt(number: Int, beat: Int)
  | show_solution(number: Int)
  | solution(number: Int)
  | make_copy(Title)

fn make_call(edit db: State, edit tx: Tx, user: User, id: Text, call: Call) {
  match call {
    :playbill => _ = shows.playbill(user, db, id)
    :code => _ = company.code(user, db, id)
    :latest_run => _ = runs.latest(user, db, id)
    :list_runs => _ = history.list(user, db, id)
    :replay(number) => _ = history.replay(user, db, id, number)
    :recent_whispers => _ = whispers.recent(user, db, id)
    :revise(change) => _ = shows.revise(user, edit db, id, change)
    :close => shows.close(user, edit db, id)
    :renew_code => company.renew_code(user, edit db, edit tx, id)
    :leave => company.leave(user, edit db, id)
    :dismiss(actor_id) => company.dismiss(user, edit db, edit tx, id, actor_id)
    :start => runs.start(user, edit db, edit tx, id)
    :step(number, beat, to) => runs.step(user, edit db, id, number, beat, to)
    :call_beat(number, beat) => runs.call_beat(user, edit db, id, number, beat)
    :stop(number) => runs.stop(user, edit db, id, number)
    :draw(number, route) => pencil.draw(user, edit db, id, number, route)
    :whisper(text) => whispers.send(user, edit db, edit tx, id, text)
    :current_book => _ = books.current(user, db, id)
    :keep_book(book, replacing) => _ = books.keep(user, edit db, id, book, replacing)
    :prompt(number, beat) => prompts.give(user, edit db, id, number, beat)
    :show_solution(number) => prompts.show_solution(user, edit db, id, number)
    :solution(number) => _ = prompts.solution(user, db, id, number)
    :make_copy(title) => _ = copies.make(user, edit db, edit tx, id, title)
  }
}

// Whoever isn't in the company now gets one fixed refusal, and changes nothing. That's so whatever
// their role, whatever the store holds, and whether or not the show exists.
pub fn outsiders_learn_nothing(
  edit db: State,
  edit tx: Tx,
  user: User,
  id: Text,
  call: Call,
) -> ProofOnly<Bool> fails nothing {
  claim result
  claim identical(db, old db)

  // This doesn't call access.stet, or a mistake there would change the claim along with the code.
  if db.shows.get(id) is some(show) and (show.director_id == user.id or show.cast.has(user.id)) {
    return proof_only(true)
  }

  expected = calls.not_found("That show has closed, or you aren't in its company.")
  make_call(edit db, edit tx, user, id, call) catch failure {
    return proof_only(failure is CallError(refusal) and identical(refusal, expected))
  }

  proof_only(false)
}
