// Which of the old climb's choices the player has turned down, by answering otherwise in the new
// one. This is read from the log and never stored, so undoing an answer undoes it too.
import ./choices { Choice, Decision }
import ./cues { cue_for }
import ./day { Entry }
import ./memory { recall }
import ./options { on_offer }
import ./porters { Porter }
import ./scene { Scene }

// What's left of the old climb's record to repeat, after the player's answers in this log.
pub fn still_standing(old_climb: [Decision], log: [Entry], player: Porter) -> List<Decision> {
  var standing = old_climb.list()
  for entry in log {
    if entry.decision_of(player) is some(made) {
      standing = after_answering(standing, entry.scene, player, made.choice)
    }
  }

  standing
}

// A question's old answer is the recorded choice that carrying on would have repeated. Any other
// answer turns that one down, and no other.
pub fn after_answering(
  standing: [Decision],
  scene: Scene,
  player: Porter,
  answer: Choice,
) -> List<Decision> {
  :ask(topic) = cue_for(scene, player) else never
  place = scene.walker(player).place
  old_answer = recall(standing, place, on_offer(scene, player, topic, standing))
  standing.filter(recorded => {
    recorded.place != place or recorded.choice != old_answer or recorded.choice == answer
  })
}
