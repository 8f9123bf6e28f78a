// Tells the company whether a show's scene is known to be winnable.
import icons { Icon }
import ../../src/shows { Playbill }

pub view BookStatus(show: Playbill) {
  if show.book_actors is some(count) {
    <div class="book-status success">
      <Icon name={icons.book_open_check}/>
      "Can be won with {count.with_noun("actor", "actors")}"
    </div>
  } else {
    <div class="book-status muted"><Icon name={icons.book_dashed}/>"No prompt book yet"</div>
  }
}
