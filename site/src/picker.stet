// The dialog for choosing a ring.
import locale
import ./booth
import ./dealer { Level }
import ./overlay
import ./panel { Panel }
import ./play
import ./records
import ./score { max_stars }
import ./shelf { Listing }
import ./stars { StarRow }
import ./ticket { Ticket }
import ./tour

pub view Picker() {
  var today = locale.local_date(Clock.now())
  var unfinished = shelf.listings()

  <Panel title="Choose a ring">
    if not @unfinished.is_empty() {
      <h3>"Unfinished"</h3>
      <div class="tickets">
        for listing in @unfinished { <UnfinishedStub listing={listing}/> }
      </div>
    }
    <h3>
      "The tour"
      <small id="tour-stars">"{records.tour_stars} of {tour.length * max_stars} stars"</small>
    </h3>
    <div class="tickets">
      for number in tour.numbers() {
        <Stub ticket={:tour(number)} note="Ring {number}"/>
      }
    </div>
    <h3>"Deal a new one"</h3>
    <div class="tickets">
      for level in Level.all {
        <button
          class="stub plain"
          aria-label={level.label}
          on.click={
            overlay.close()
            booth.deal(level)
          }
        >
          <b>{level.label}</b>
          <small>"{level.size} cards, par {level.par}"</small>
        </button>
      }
    </div>
    if @today is some(day) {
      <h3>"The same for everyone"</h3>
      <div class="tickets"><Stub ticket={:daily(day)} note={locale.date(day)}/></div>
    }
  </Panel>
}

view Stub(ticket: Ticket, note: Str) {
  <button
    class="stub plain"
    aria-current={if ticket == play.ticket { "true" }}
    autofocus={ticket == play.ticket}
    on.click={choose(ticket)}
  >
    <small>{note}</small>
    <b>{ticket.title()}</b>
    <StarRow count={records.stars(ticket)}/>
  </button>
}

view UnfinishedStub(listing: Listing) {
  <button
    class="unfinished plain"
    aria-current={if listing.ticket == play.ticket { "true" }}
    on.click={choose(listing.ticket)}
  >
    <small>{listing.ticket.series()}</small>
    <b>{listing.ticket.title()}</b>
    <small>{listing.skips.with_noun("skip", "skips")}</small>
  </button>
}

fn choose(ticket: Ticket) {
  overlay.close()
  booth.go_to(ticket)
}
