// The clock on Anselm's back, which loses time when it's dented. Only the guest book reads it.
import ./porters { Porter }
import ./scene { Scene }

const minutes_lost_per_dent = 15

// How far behind the sun this porter is. Whoever doesn't carry the clock keeps true time.
pub fn minutes_slow(scene: Scene, porter: Porter) -> Int {
  if porter.load == :clock { minutes_lost_per_dent * scene.walker(porter).dents } else { 0 }
}

// What the warden pencils under this porter's account, if anything.
pub fn wardens_note(night: Scene, porter: Porter) -> Text? {
  spec dents = night.walker(:anselm).dents
  claim (result is none) == (porter != :anselm or dents == 0)
  claim if result is some(note) {
    note == "This clock ended the day {15 * dents} minutes slow."
  }

  minutes = minutes_slow(night, porter)
  if minutes == 0 { none } else { "This clock ended the day {minutes} minutes slow." }
}
