// The two buttons that throw the player's choices away, and so ask first.
import widgets/dialog
import ./game
import ./story { Story }

pub view StartOver() {
  <button class="aside-button" on.click={start_over()}>"Start a new story"</button>
}

pub view KeepOldClimb() {
  <button class="aside-button" on.click={keep_old_climb()}>"Keep the old climb instead"</button>
}

action start_over() {
  skip if running

  detail = "All five climbs will be forgotten."
  meant = await ask_first("Tear out these pages?", detail, "Tear them out") else return
  game.start_over(meant)
}

action keep_old_climb() {
  skip if running

  // With no choice in the new climb, there's nothing to lose.
  if not game.current.can_undo() {
    game.keep_old_climb(game.current)
    return
  }

  detail = "The choices that you've made in it will be forgotten."
  meant = await ask_first("Give up this climb?", detail, "Give it up") else return
  game.keep_old_climb(meant)
}

// If the player goes ahead, this gives the story that was on show when they pressed the button.
// Another tab may change the story while the question is open.
fn ask_first(question: Str, detail: Str, accept: Str) -> Story? {
  meant = game.current
  is_accepted = await dialog.confirm(question, detail: detail, accept: accept, is_destructive: true)
  if is_accepted { meant } else { none }
}
