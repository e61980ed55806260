// The question that the Play from here button asks before it cuts a game short.
import widgets/dialog
import ./overlay

type Half = top | bottom | left | right

// The question keeps to the half of the screen that wasn't pressed, so that pressing there again
// can't answer it.
var half = Half.top

fn half_away_from(press: PointerEvent) -> Half {
  (width, height) = Window.size()
  if width > height {
    return if press.client_x < F64(width) / 2.0 { :right } else { :left }
  }

  if press.client_y < F64(height) / 2.0 { :bottom } else { :top }
}

// Gives true if the player agrees.
pub fn ask_to_drop(visit_count: Size, press: PointerEvent) -> Bool {
  @half = half_away_from(press)
  overlay.show(:question)
  on_exit(() => overlay.close())
  await dialog.confirm(
    "Drop {visit_count.with_noun("visit", "visits")}?",
    detail: "That can’t be undone.",
    accept: "Yes, drop",
    decline: "Cancel",
    is_destructive: true,
  )
}

// This has to be drawn all the time, and shows nothing until the question is asked.
pub view Question() {
  <div class="question half-{@half.name}"><dialog.ConfirmDialog/></div>
}
