// The first screen.
import ./clock { dusk, time_text }
import ./game
import ./mountain { Place }
import ./porters { Porter }
import ./scene { Scene, Stage, Walker, dawn }

// The map shows what the player is in for until the story begins.
pub const poster = posed_scene()

fn posed_scene() -> Scene {
  var posed = dawn([])
  for porter in Porter.all {
    (place, stage) = pose(porter)
    posed.walkers[Int(porter)] = Walker { stage, place, busy_until: dusk }
  }

  posed
}

table pose(porter: Porter) -> (Place, Stage) {
  :berta  => (:gully, :waiting)
  :anselm => (:ridge, :creeping)
  :ilse   => (:footbridge, :jammed)
  :matteo => (:dairy, :halting)
  :odile  => (:glacier, :creeping)
}

pub view Welcome() {
  <div class="welcome">
    <p class="eyebrow">"One day, told five times"</p>
    <h1>"The Sofa on the Mountain"</h1>
    <p class="prose">
      "The hut has ordered a sofa, a clock, a stove, a mirror and a bathtub. Five porters set out with them this morning, and you will be each of them in turn."
    </p>
    <p class="prose">
      "Whoever you have already been is still on the trail, repeating your choices. Help them, borrow from them or get in their way, and they will improvise from the temperament you showed."
    </p>
    <p class="prose">
      "Get all five loads up without a dent. Night falls at {time_text(dusk)}, and there is one lantern."
    </p>
    if game.is_save_unreadable {
      <p class="alert warning" role="alert">
        "Your saved story couldn't be read. Beginning a new one will replace it."
      </p>
    }
    <button class="primary onward" on.click={game.move_on()}>"Pick up the sofa"</button>
  </div>
}
