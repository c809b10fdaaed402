// The button that throws the whole story away.
import widgets/dialog
import ./game

pub view StartOver() {
  <button class="aside-button" on.click={ask()}>"Start a new story"</button>
}

action ask() {
  skip if running

  // Another tab may change the story while the question is open.
  meant = game.current
  detail = "All five climbs will be forgotten."
  if await dialog.confirm(
    "Tear out these pages?",
    detail: detail,
    accept: "Tear them out",
    is_destructive: true,
  ) {
    game.start_over(meant)
  }
}
