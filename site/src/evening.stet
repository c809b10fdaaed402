// How the day ended for everyone, and how that differs from the last time that it was told.
import ./furniture { Portrait }
import ./game
import ./narration { fate }
import ./news { troubles }
import ./porters { Porter }
import ./voices { closing, outcome }

pub view Evening(player: Porter) {
  <h3 class="eyebrow">"That evening"</h3>
  <p class="prose"><em>"“{closing(player, outcome(game.day.scene.walker(player)))}”"</em></p>
  <ul>
    for porter in game.day.cast() { <Fate porter={porter}/> }
  </ul>
  <button class="primary onward" on.click={game.move_on()}>
    if game.current.next_porter() is some(next) {
      "Wake up as {next.title}"
    } else {
      "Open the guest book"
    }
  </button>
}

view Fate(porter: Porter) {
  live walker = game.day.scene.walker(porter)
  live before = game.last_telling.scene.walker(porter)

  <li style.--porter={porter.color}>
    <Portrait load={porter.load} dents={@walker.dents}/>
    <div>
      <p class="fate"><strong>{porter.title}</strong>" {fate(@walker)}."</p>
      if @before.stage != :untold and fate(@before) != fate(@walker) {
        <small class="former-fate">"Last time: {fate(@before)}."</small>
      }
    </div>
  </li>
}

// A reminder of where the others will need the player, unless something changes.
pub view Hindsight(player: Porter) {
  live others = game.last_telling.cast().filter(porter => porter != player)

  if not @others.is_empty() {
    <section class="hindsight">
      <h3 class="eyebrow">"What happened last time"</h3>
      for porter in @others {
        <p style.--porter={porter.color}>
          <strong>{porter.title}</strong>" {troubles(game.last_telling, porter)}."
        </p>
      }
    </section>
  }
}
