// How a director keeps a winning rehearsal as the prompt book.
import widgets/dialog
import widgets/toasts
import ../../share/prompt_book { Book }
import ../../src/books
import ../../src/shows { Playbill }

pub view KeepButton(show: Playbill, book: Book) {
  action keep(rehearsed: Book) {
    skip if running

    // The screen may be behind, so the server can name another book to ask about.
    var seen_actors = show.book_actors
    loop {
      if not await may_replace(seen_actors, rehearsed.tracks.size) { return }
      match await try_to_keep(show.id, rehearsed, seen_actors) {
        :kept => return toasts.show("That's the prompt book now.")
        :book_in_the_way(actors) => seen_actors = actors
      }
    }
  }

  <button class="primary" on.click={keep(book)}>"Keep as the prompt book"</button>
}

// Asks the director, but only if they've seen a book for a different number of actors.
fn may_replace(seen_actors: Size?, new_count: Size) -> Bool {
  old_count = seen_actors else return true
  if old_count == new_count { return true }

  (was, now) = (old_count.with_noun("actor", "actors"), new_count.with_noun("actor", "actors"))
  detail = "The book is for {was}, and this rehearsal has {now}."
    + " If you replace it, only a run with {now} can be prompted."
  await dialog.confirm("Replace the prompt book?", detail, accept: "Replace it")
}

type Outcome = kept | book_in_the_way(actors: Size)

fn try_to_keep(show_id: Text, book: Book, agreed_actors: Size?) -> Outcome {
  // Sending no number would replace any book. So with none agreed, this sends the new book's own,
  // which only lets it replace one that needs no question.
  replacing = agreed_actors else book.tracks.size
  match await Server.books.keep(show_id, book, replacing) {
    none => :kept
    some(actors) => :book_in_the_way(actors)
  }
}
