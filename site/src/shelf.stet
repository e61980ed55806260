// The unfinished games that the browser keeps. Each has a key of its own, so that neither a save
// nor damage can reach another ring's.
import ./bookmark { Bookmark }
import ./ticket { Ticket }

// How many games are kept besides the one on the screen.
pub const max_games = 20

const key_prefix = "liars-carousel.game."

// This has the rings' codes, with the most recently changed first. It only puts the games in order,
// so none is lost if it's damaged, or if two tabs write it at once.
const order_key = "liars-carousel.game-order"

pub data Listing { key ticket: Ticket, skips: Size }

fn key_of(ticket: Ticket) -> Text { "{key_prefix}{ticket.code()}" }

// No game has another ring's key, or the order's.
pub proof fn keys_are_apart(mine: Ticket, other: Ticket) {
  claim (key_of(mine) == key_of(other)) == (mine == other)
  claim key_of(mine) != order_key

  // A key holds its ring's code, which reads back as just that ring.
  ticket.code_reads_back(mine)
}

// This is true of a damaged game too.
pub fn has(ticket: Ticket) -> Bool { Storage.get(:local, key_of(ticket)) is not none }

pub fn find(ticket: Ticket) -> Bookmark? {
  Bookmark.parse(try Storage.get(:local, key_of(ticket)), ticket.code())
}

// The games that can be read, with the most recently changed first.
pub fn listings() -> List<Listing> {
  tickets().filter_map(ticket => Listing { ticket, skips: (try find(ticket)).skips() })
}

fn tickets() -> List<Ticket> {
  order = Storage.get(:local, order_key) else ""
  codes = order.split(' ').list()

  // A game that isn't in the order was saved too lately to be.
  Storage.keys(:local).filter_map(ticket_at).sorted_by(ticket => codes.find(ticket.code()) else -1)
}

fn ticket_at(key: Str) -> Ticket? {
  ticket = try Ticket.parse(try key.strip_prefix(key_prefix))
  if key_of(ticket) == key { ticket } else { none }
}

// Gives false if storage is full.
pub fn put(ticket: Ticket, bookmark: Bookmark) -> Bool {
  // Saving a game touches nothing else but the order.
  claim before Storage.set(_, key, _) { key == key_of(ticket) or key == order_key }

  if not Storage.set(:local, key_of(ticket), bookmark.write(ticket.code())) {
    // The older copy would give back whatever skips or hint have been taken since.
    remove(ticket)
    return false
  }

  in_order = [ticket] + tickets().filter(other => other != ticket)
  order = in_order.map(it => it.code()).join(" ")
  if Storage.get(:local, order_key) != order { _ = Storage.set(:local, order_key, order) }
  true
}

// Drops the games that are over the limit, and gives their rings.
pub fn push_out_oldest(on_screen: Ticket) -> List<Ticket> {
  claim before remove(ticket) { ticket != on_screen }

  others = tickets().filter(ticket => ticket != on_screen)
  if others.size <= max_games { return [] }

  // A damaged game doesn't count, so it can't cost a sound one its place.
  var count = 0, dropped = List<Ticket>()
  for ticket in others {
    if find(ticket) is none { continue }
    count += 1
    if count > max_games {
      remove(ticket)
      dropped.push(ticket)
    }
  }

  dropped
}

pub fn remove(ticket: Ticket) {
  claim before Storage.set(_, key, _) { key == key_of(ticket) }

  _ = Storage.set(:local, key_of(ticket), none)
}
