// The Play from here button, and the question that it asks before it cuts a game short.
import icons { Icon }
import widgets/dialog
import ./commands
import ./review { Review }

type Half = top | bottom | left | right

// The question keeps to the half of the screen that wasn't pressed, so that pressing there again
// can't answer it.
var half = Half.top

fn half_away_from(press: PointerEvent) -> Half {
  (width, height) = Window.size()
  if width > height {
    return if press.client_x < F64(width) / 2.0 { :right } else { :left }
  }

  if press.client_y < F64(height) / 2.0 { :bottom } else { :top }
}

pub view PlayFromHere(review: Review) {
  action ask_first(press: PointerEvent) {
    skip if running

    at_stake = review.visits_at_stake()
    if at_stake > 0 {
      @half = half_away_from(press)
      is_agreed = await dialog.confirm(
        "Drop {at_stake.with_noun("visit", "visits")}?",
        detail: "That can’t be undone.",
        accept: "Yes, drop",
        decline: "Cancel",
        is_destructive: true,
      )
      if not is_agreed { return }
    }

    commands.run(:play_from_here)
  }

  <button on.click={ask_first(event)}><Icon name={icons.undo_2}/>"Play from here"</button>
}

pub view Question() {
  <div class="question half-{@half.name}"><dialog.ConfirmDialog/></div>
}
