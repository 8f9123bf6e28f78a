// How a director keeps a winning rehearsal as the prompt book.
import widgets/dialog
import widgets/toasts
import ../../share/prompt_book { Book }
import ../../src/books
import ../../src/shows { Playbill }

pub view KeepButton(show: Playbill, book: Book) {
  // The screen may be behind, so the server can name another book to ask about.
  action keep(rehearsed: Book) {
    skip if running

    actors = rehearsed.tracks.size
    var replacing = show.book_actors else actors
    loop {
      if replacing != actors and not await confirm_replacing(replacing, actors) { return }
      replacing = (await Server.books.keep(show.id, rehearsed, replacing)) else break
    }

    toasts.show("That's the prompt book now.")
  }

  <button class="primary" on.click={keep(book)}>"Keep as the prompt book"</button>
}

fn confirm_replacing(old_count: Size, new_count: Size) -> Bool {
  (was, now) = (old_count.with_noun("actor", "actors"), new_count.with_noun("actor", "actors"))
  detail = "The book is for {was}, and this rehearsal has {now}."
    + " If you replace it, only a run with {now} can be prompted."
  await dialog.confirm("Replace the prompt book?", detail, accept: "Replace it")
}
