import widgets/dialog
import widgets/tooltips
import ./climb { Climb }
import ./clock { dusk, time_text }
import ./game
import ./hotkeys
import ./hut { Hut }
import ./map { MountainMap }
import ./roster { Roster }
import ./welcome { Welcome, poster }

// No button writes to the save except through the one function that checks what the player saw.
claim never uses Storage.set except [game.change_story]

// Each new question or screen begins at its top.
task scroll_to_top {
  restart on game.current

  Window.scroll("html", 0, 0)
  if not game.current.is_told() { Window.scroll("panel", 0, 0) }
}

view Page() {
  <main class="light" on.keydown={hotkeys.press(event)}>
    if game.current.is_told() { <Hut/> } else { <Outdoors/> }
    <dialog.ConfirmDialog/>
    <tooltips.Tooltips/>
  </main>
}

view Outdoors() {
  <div class="outdoors">
    <div class="stage">
      <MountainMap
        scene={if game.current.player is none { poster } else { game.shown_scene }}
        time={game.time}
        player={game.current.player}
      />
      if game.current.player is not none { <Watch/> }
    </div>
    <Roster scene={game.shown_scene} records={game.current.records} player={game.current.player}/>
    <div class="panel" id="panel">
      if game.current.player is some(player) { <Climb player={player}/> } else { <Welcome/> }
    </div>
  </div>
}

view Watch() {
  <p class="watch">
    <time>{time_text(game.minute)}</time>
    <span>
      if game.minute < dusk { "Night falls at {time_text(dusk)}" } else { "Night has fallen" }
    </span>
  </p>
}
