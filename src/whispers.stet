// A company's chat, for agreeing on who takes which mark.
import server/backend { Tx, User }
import server/private_rows { Private }
import ./access
import ./roster { Roster }
import ./state { State }

pub type WhisperText = state.WhisperText

pub data Whisper { key id: Text, author: Text, is_directors: Bool, text: Text, sent: Moment }

// A show keeps this many, and its company sees them all.
pub const max_whispers = 100

// Gives the latest whispers, with the newest first.
export query recent(user: User, db: State, id: Text) -> List<Whisper> {
  member = access.member(db, user, id)
  names = Roster(db, id, member.show)
  var found = List<Whisper>()
  newest_first = db.whispers.all().under(id).reversed().limit(max_whispers).to_list()
  for ((_, whisper_id, author_id), stored) in newest_first {
    said = access.open(member, stored) else panic("a whisper belongs to its show")
    author = names.name_of(author_id)
    is_directors = author_id == member.show.director_id
    found.push(Whisper { id: whisper_id, author, is_directors, text: said.text, sent: said.sent })
  }

  found
}

export mutation send(user: User, edit db: State, edit tx: Tx, id: Text, text: WhisperText) {
  claim succeeds == ((old db.shows.row(id))?.includes(user.id) == true)

  _ = access.member(db, user, id)

  // The whisper that this one pushes out of view could never be read again.
  oldest_first = db.whispers.keys_in(:under(id))
  if oldest_first.size >= max_whispers { db.whispers.remove(oldest_first[0]) }
  db.whispers.insert((id, tx.new_id(), user.id), Private(id, state.Whisper { text, sent: tx.now }))
}
