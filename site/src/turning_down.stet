// Which of the old climb's choices the player has turned down, by answering otherwise in the new
// one. This is read from the log and never stored, so undoing an answer undoes it too.
import ./choices { Choice, Decision, topic_of }
import ./courses { is_in_turn }
import ./cues { cue_for }
import ./log { Entry }
import ./memory { Memory, recall }
import ./options { on_offer }
import ./porters { Porter }
import ./possibilities { is_an_answer, is_late_gesture }
import ./scene { Scene }
import ./temperament { temperament }
import ./turns { keeps_to }

// What's left of the old climb's record to repeat, after the player's answers in this log.
pub fn left_to_repeat(old_climb: [Decision], log: [Entry], player: Porter) -> List<Decision> {
  proved require every entry in log { entry.deed is :met(_) or is_in_turn(entry) }
  claim result == not_turned_down(old_climb, log, player)

  var to_repeat = old_climb.list()
  for entry in log {
    if entry.decision_of(player) is some(made) {
      to_repeat = after_answering(to_repeat, entry.scene, player, made.choice)
    }
  }

  to_repeat
}

// A question's old answer is the recorded choice that carrying on would have repeated. Any other
// answer turns that one down, and no other.
pub fn after_answering(
  to_repeat: [Decision],
  scene: Scene,
  player: Porter,
  answer: Choice,
) -> List<Decision> {
  proved require cue_for(scene, player) is :ask(_)
  claim result
    == to_repeat.filter(recorded => not turns_down(answer, recorded, to_repeat, scene, player))

  :ask(topic) = cue_for(scene, player) else never
  place = scene.walker(player).place
  old_answer = recall(to_repeat, place, on_offer(scene, player, topic, to_repeat))
  to_repeat.filter(recorded => {
    recorded.place != place or recorded.choice != old_answer or recorded.choice == answer
  })
}

// Each answer is set against what the earlier ones have left of the record.
pub spec fn not_turned_down(old_climb: [Decision], log: [Entry], player: Porter) -> [Decision] {
  last = log.last() else return old_climb
  to_repeat = not_turned_down(old_climb, log[..log.size - 1], player)
  made = last.decision_of(player) else return to_repeat
  to_repeat.filter(recorded => not turns_down(made.choice, recorded, to_repeat, last.scene, player))
}

spec fn turns_down(
  answer: Choice,
  recorded: Decision,
  to_repeat: [Decision],
  scene: Scene,
  player: Porter,
) -> Bool {
  recorded.choice != answer
    and to_repeat.first_where(each => is_on_offer(each, scene, player)) == recorded
}

spec fn is_on_offer(recorded: Decision, scene: Scene, player: Porter) -> Bool {
  :ask(due) = cue_for(scene, player) else return false
  recorded.place == scene.walker(player).place
    and is_an_answer(scene, player, recorded.choice)
    and (topic_of(recorded.choice) == due or is_late_gesture(scene, player, due, recorded.choice))
}

// No later answer brings back a choice that has been turned down.
pub proof fn stays_turned_down(
  old_climb: [Decision],
  log: [Entry],
  player: Porter,
  index: Int,
  recorded: Decision,
) {
  require 0 <= index < log.size
  require log[index].decision_of(player) is some(made)
    and turns_down(
      made.choice,
      recorded,
      not_turned_down(old_climb, log[..index], player),
      log[index].scene,
      player,
    )
  decreases log.size
  claim not not_turned_down(old_climb, log, player).has(recorded)

  if index < log.size - 1 {
    stays_turned_down(old_climb, log[..log.size - 1], player, index, recorded)
  }
}

// If a porter who carries on makes such a choice after all, it was improvised: the question offered
// it, and nothing else that it offered was closer to their temperament.
pub proof fn only_comes_back_improvised(entry: Entry, memory: Memory) {
  require keeps_to(entry, memory)
  claim if entry.decision_of(entry.porter) is some(made) and not memory.to_repeat.has(made) {
    past = temperament(memory.record)
    cue_for(entry.scene, entry.porter) == :ask(topic_of(made.choice)) and every other: Choice {
      if topic_of(other) == topic_of(made.choice)
          and is_an_answer(entry.scene, entry.porter, other) {
        past.distance_to(made.choice) <= past.distance_to(other)
      }
    }
  }
}

// A player who only answers as carrying on would have turns nothing down.
pub proof fn nothing_is_turned_down(old_climb: [Decision], log: [Entry], player: Porter) {
  require every entry in log {
    entry.porter != player or keeps_to(entry, Memory { record: old_climb, to_repeat: old_climb })
  }

  decreases log.size
  claim not_turned_down(old_climb, log, player) == old_climb

  if log.size > 0 {
    nothing_is_turned_down(old_climb, log[..log.size - 1], player)
  }
}
