// Chooses which ring is played, and keeps the address in step with it.
import router
import widgets/toasts
import ./dealer { Level }
import ./opening
import ./play
import ./records
import ./ticket { Ticket, seed_count }
import ./tour

live asked_code = router.query("ring")

// The ring to open with.
pub fn first_ticket() -> Ticket {
  asked_ticket() else :tour(records.first_unwon_stop() else tour.length)
}

fn asked_ticket() -> Ticket? { Ticket.parse(try @asked_code) }

// This runs at the start, and on Back and Forward.
task follow_address {
  restart on @asked_code

  if asked_ticket() is some(asked) {
    if asked != play.ticket { opening.open(asked) }
    return
  }

  if @asked_code is not none {
    toasts.show("That link doesn’t lead to a ring, so here’s another.", kind: :warning)
  }

  router.replace("?ring={play.ticket.code()}")
}

// This is below follow_address, so that a broken link is told of before the game that opens.
task open_first_ring { opening.open(play.ticket) }

pub fn go_to(chosen: Ticket) {
  if chosen != play.ticket { router.push("?ring={chosen.code()}") }
  opening.choose(chosen)
}

pub fn deal(level: Level) { go_to(:dealt(level, Random.below(seed_count))) }

pub fn go_to_next() {
  match play.ticket {
    :tour(number) if number < tour.length => go_to(:tour(number + 1))
    :tour(_) | :daily(_) => deal(:hard)
    :dealt(level, _) => deal(level)
  }
}
