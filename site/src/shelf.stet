// The unfinished games that the browser keeps. Each has a key of its own, so that neither a save
// nor damage can reach another ring's.
import ./bookmark { Bookmark }
import ./ticket { Ticket }

const key_prefix = "liars-carousel.game."

fn key_of(ticket: Ticket) -> Text { "{key_prefix}{ticket.code()}" }

// This is true of a damaged game too.
pub fn has(ticket: Ticket) -> Bool { Storage.get(:local, key_of(ticket)) is not none }

pub fn find(ticket: Ticket) -> Bookmark? {
  Bookmark.parse(try Storage.get(:local, key_of(ticket)), ticket.code())
}

// Gives false if storage is full.
pub fn put(ticket: Ticket, bookmark: Bookmark) -> Bool {
  if not Storage.set(:local, key_of(ticket), bookmark.write(ticket.code())) {
    // The older copy would give back whatever skips or hint have been taken since.
    remove(ticket)
    return false
  }

  true
}

pub fn remove(ticket: Ticket) { _ = Storage.set(:local, key_of(ticket), none) }
