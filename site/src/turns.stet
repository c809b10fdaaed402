// What a porter does when their turn comes, or else what the player is asked.
import ./choices { Choice, Decision, Topic, topic_of }
import ./continuity { has_to_ask, is_due }
import ./courses { is_in_turn }
import ./cues { cue_for, next_porter }
import ./log { Deed, Entry }
import ./memory { Memory, can_repeat, decide, is_in_character, recall }
import ./mountain { Place }
import ./options { on_offer }
import ./porters { Porter }
import ./records { Records, record_of }
import ./scene { Scene }

// What the player has to decide before the day can go on.
pub data Prompt { porter: Porter, place: Place, topic: Topic, options: List<Choice> }

pub type Turn = does(Deed) | asks(Prompt)

pub fn turn_for(scene: Scene, porter: Porter, memory: Memory, player: Porter?) -> Turn {
  proved require scene.is_turn_of(porter) and scene.are_tools_in_hand() and scene.is_hut_the_end()
  proved require next_porter(scene) == porter
  claim if result is :does(deed) { is_in_turn(Entry { scene, porter, deed }) }
  claim if result is :does(deed) {
    entry = Entry { scene, porter, deed }
    deed is not :met(_) and is_due(entry) and keeps_to(entry, memory)
  }

  // Nothing is improvised for the player.
  claim if porter == player and result is :does(:chose(_, choice)) {
    memory.to_repeat.has(Decision { place: scene.walker(porter).place, choice })
  }

  claim if result is :asks(prompt) {
    prompt.porter == player and has_to_ask(scene, memory.to_repeat, prompt)
  }

  match cue_for(scene, porter) {
    :arrive => :does(:arrived)
    :get_through => :does(:got_through)
    :camp => :does(:camped)
    :ask(topic) => {
      place = scene.walker(porter).place
      options = on_offer(scene, porter, topic, memory.to_repeat)
      if porter == player and recall(memory.to_repeat, place, options) is none {
        return :asks(Prompt { porter, place, topic, options })
      }

      choice = decide(memory, place, options)
      :does(:chose(topic_of(choice), choice))
    }
  }
}

// Each choice in the log follows the rule, among the options that its scene really offered.
pub spec fn is_faithful(entry: Entry, records: Records) -> Bool {
  record = record_of(records, entry.porter)
  keeps_to(entry, Memory { record, to_repeat: record })
}

// The same, for a porter who may have had some choices turned down.
pub spec fn keeps_to(entry: Entry, memory: Memory) -> Bool {
  opaque
  :chose(_, choice) = entry.deed else return true
  :ask(topic) = cue_for(entry.scene, entry.porter) else return false
  on_offer(entry.scene, entry.porter, topic, memory.to_repeat) returns _
    and is_in_character(
      memory,
      entry.place(),
      on_offer(entry.scene, entry.porter, topic, memory.to_repeat),
      choice,
    )
}

// The page and tell's claim about the player both go by `is_improvised`, so it has to match the
// rule.
pub proof fn improvised_means_no_repeat(entry: Entry, records: Records) {
  require is_faithful(entry, records)
  claim if entry.deed is :chose(_, _) and cue_for(entry.scene, entry.porter) is :ask(topic) {
    record = record_of(records, entry.porter)
    options = on_offer(entry.scene, entry.porter, topic, record)
    entry.is_improvised(records) == not can_repeat(record, entry.place(), options)
  }
}
