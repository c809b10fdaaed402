import widgets/tooltips
import ./climb { Climb }
import ./clock { dusk, time_text }
import ./game
import ./hotkeys
import ./hut { Hut }
import ./map { MountainMap }
import ./roster { Roster }

// Each new question or screen begins at its top.
task scroll_to_top {
  restart on game.current

  Window.scroll("html", 0, 0)
  if not game.current.is_told() { Window.scroll("panel", 0, 0) }
}

view Page() {
  <main class="light" on.keydown={hotkeys.press(event)}>
    if game.current.is_told() { <Hut/> } else { <Outdoors/> }
    <tooltips.Tooltips/>
  </main>
}

view Outdoors() {
  <div class="outdoors">
    <div class="stage">
      <MountainMap scene={game.shown_scene} time={game.time} player={game.current.player}/>
      if game.current.player is not none { <Watch/> }
    </div>
    <Roster scene={game.shown_scene} records={game.current.records} player={game.current.player}/>
    <div class="panel" id="panel">
      if game.current.player is some(player) { <Climb player={player}/> } else { <Welcome/> }
    </div>
  </div>
}

view Watch() {
  <p class="watch">
    <time>{time_text(game.minute)}</time>
    <span>
      if game.minute < dusk { "Night falls at {time_text(dusk)}" } else { "Night has fallen" }
    </span>
  </p>
}

view Welcome() {
  <div class="welcome">
    <p class="eyebrow">"One day, told five times"</p>
    <h1>"The Sofa on the Mountain"</h1>
    <p class="prose">
      "The hut has ordered a sofa, a clock, a stove, a mirror and a bathtub. Five porters set out with them this morning, and you will be each of them in turn."
    </p>
    <p class="prose">
      "Whoever you have already been is still on the trail, repeating your choices. Help them, rob them or get in their way, and they will improvise from the temperament you showed."
    </p>
    <p class="prose">
      "Get all five loads up without a dent. Night falls at {time_text(dusk)}, and there is one lantern."
    </p>
    <button class="primary onward" on.click={game.move_on()}>"Pick up the sofa"</button>
  </div>
}
