// The page's state: the saved story, the day that's told from it, and the time that's on show.
import storage
import ./choices { Choice }
import ./mountain { Place }
import ./porters { Porter }
import ./staging { scene_at }
import ./story { Story }
import ./warden_advice { Advice }

// However little time a choice takes, its options stay away long enough to miss a double click.
const shortest_playback_ms = 500.0
const longest_playback_ms = 5000.0
const ms_per_minute = 22.0
const rewind_ms = 2200.0

live saved = storage.slot("story", Story(), on.outside_change: skip_ahead())

// After a choice, the day has already been told. This trails behind so that it can be watched.
var playhead: F64? = none

// The slot keeps its last value if another tab saves what this one can't read, but playing on from
// that would write over the save. Once a save has failed, the slot's value is all that there is.
pub live is_save_unreadable = @saved.is_unreadable and not @saved.has_failed
pub live current = if @is_save_unreadable { Story() } else { @saved.value }

pub live day = @current.day()
pub live last_telling = @current.last_telling()
pub live is_playing = @playhead is not none

pub live time =
  @playhead else F64(if @day.log.is_empty() { Porter.berta.sets_out } else { @day.scene.now })

pub live minute = @time.floor().to_int() else never

// Between two climbs, the day that has just ended runs backward to the morning.
pub live is_rewinding = @is_playing and @minute > @day.scene.now
pub live shown_scene = scene_at(if @is_rewinding { @last_telling } else { @day }, F64(@minute))
pub live shown_log = @day.log.filter(entry => entry.scene.now <= @minute)

pub fn choose(choice: Choice) {
  start = @time
  if change_story(@current, it => it.choose(choice)) { play_from(start) }
}

pub fn carry_on() {
  start = @time
  if change_story(@current, it => it.carry_on()) { play_from(start) }
}

pub fn undo() {
  skip_ahead()
  _ = change_story(@current, it => it.undo())
}

pub fn move_on() {
  start = @time
  if change_story(@current, it => it.move_on()) and not @current.is_told() { play_from(start) }
}

pub fn relive(porter: Porter) {
  start = @time
  if change_story(@current, it => it.relive(porter)) { play_from(start) }
}

// The clock goes straight to that moment, and waits there for long enough to miss a double click.
pub fn go_back(porter: Porter, place: Place) {
  if change_story(@current, it => it.go_back(porter, place)) { play_from(F64(@day.scene.now)) }
}

pub fn follow(advice: Advice) {
  if change_story(advice.today, it => { it = advice.better }) {
    play_from(F64(advice.changes[0].time))
  }
}

// These two ask first, so `meant` is the story that was on show when the player pressed the button.
pub fn keep_old_climb(meant: Story) {
  skip_ahead()
  _ = change_story(meant, it => it.keep_old_climb())
}

pub fn start_over(meant: Story) {
  skip_ahead()
  _ = change_story(meant, it => { it = Story() })
}

// The player means a change for the story that they saw. If another tab has saved since, this one
// only catches up, and this returns false.
fn change_story(take meant: Story, change: pure fn(edit Story)) -> Bool {
  was_unreadable = @is_save_unreadable
  @saved.read_again()

  // This has to come before any write. The comparison below is too late for a save that can't be
  // read, since by then it has been replaced.
  if @current != meant or @is_save_unreadable != was_unreadable { return false }

  // The player is beginning, from a first screen which said that this would replace the save.
  if @is_save_unreadable { @saved.set(Story()) }

  @saved.change(newest => {
    // Storage has no lock, so another tab may have saved since the comparison above. `change` then
    // runs this on that tab's story.
    if newest != meant { return false }

    change(edit newest)
    true
  })
}

pub fn skip_ahead() {
  play_from.stop()
  @playhead = none
}

action play_from(start: F64) {
  restart if running

  end = F64(@day.scene.now)
  if Window.matches_media("(prefers-reduced-motion: reduce)") {
    await sweep(end, end)
  } else {
    await sweep(start, end)
  }

  @playhead = none
}

fn playback_ms(minutes: F64) -> F64 {
  if minutes < 0.0 { return rewind_ms }
  (minutes * ms_per_minute).clamp(shortest_playback_ms, longest_playback_ms)
}

fn sweep(start: F64, end: F64) {
  length = playback_ms(end - start)
  @playhead = start
  first_frame = await Window.next_frame()
  loop {
    elapsed = await Window.next_frame() - first_frame
    if elapsed >= length { return }
    @playhead = start + (end - start) * elapsed / length
  }
}
