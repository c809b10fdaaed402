// Carrying on, after each way of answering that a player has, against a slow model of its rule.
import ./choices { Choice, Decision }
import ./cues { cue_for }
import ./log { Entry }
import ./options { on_offer, options_for }
import ./playing { patchwork }
import ./porters { Porter }
import ./scene { Scene }
import ./story { Story }
import ./temperament { temperament }

// The model writes down what's turned down as the player answers, and never reads a log.
data Model { story: Story, turned_down: List<Decision> = [] }

fn Model.porter(self) -> Porter { @story.player else never }

fn Model.old_climb(self) -> List<Decision> { @story.before[Int(@porter())] }

fn Model.old_answer(self, scene: Scene) -> Decision? {
  :ask(topic) = cue_for(scene, @porter()) else never
  offered = on_offer(scene, @porter(), topic, @old_climb())
  @old_climb().first_where(recorded => {
    recorded.place == scene.walker(@porter()).place
      and offered.has(recorded.choice)
      and not @turned_down.has(recorded)
  })
}

fn Model.by_temperament(self, scene: Scene) -> Choice {
  :ask(topic) = cue_for(scene, @porter()) else never
  past = temperament(@old_climb())
  options_for(scene, @porter(), topic).min_by(option => past.distance_to(option)) else never
}

fn Model.after(self, choice: Choice) -> Model {
  var next = self
  if @old_answer(@story.day().scene) is some(old_answer) and old_answer.choice != choice {
    next.turned_down.push(old_answer)
  }

  next.story.choose(choice)
  next
}

fn carried_on(story: Story) -> Story {
  var finished = story
  finished.carry_on()
  finished
}

// The choices that carrying on would add.
fn choices_to_come(story: Story) -> List<Entry> {
  player = story.player else never
  carried_on(story)
    .day().log[story.day().log.size..]
    .filter(entry => { entry.decision_of(player) is not none })
}

// A relived climb at each of the questions that its old climb came to.
fn each_question(seed: u64, mix: u8, porter: Porter) -> List<Story> {
  var story = patchwork(seed, mix)
  story.relive(porter)
  story.carry_on()
  var found = List<Story>()
  while story.can_undo() {
    story.undo()
    found.push(story)
  }

  found
}

test "whichever choice I replace, it only comes back if a question offers it and it's in character" (
  seed: u64,
  mix: u8,
  porter: Porter,
) {
  set_time_limit(120s)
  for story in each_question(seed, mix, porter) {
    replaced = choices_to_come(story)[0].decision_of(porter) else never
    for option in (story.day().prompt else never).options {
      model = Model { story }.after(option)
      for entry in choices_to_come(model.story) {
        if entry.decision_of(porter) == replaced {
          expect replaced.choice == model.by_temperament(entry.scene)
        }
      }
    }
  }
}

test "carrying on repeats the old choices that I haven't turned down, and improvises the rest" (
  seed: u64,
  mix: u8,
  porter: Porter,
  picks: [u8; 4],
) {
  set_time_limit(120s)
  for story in each_question(seed, mix, porter) {
    var model = Model { story }
    for pick in picks {
      prompt = model.story.day().prompt else break
      model = model.after(prompt.options[Int(pick) % prompt.options.size])
      for entry in choices_to_come(model.story) {
        expected = model.old_answer(entry.scene)?.choice else model.by_temperament(entry.scene)
        expect entry.decision_of(porter)?.choice == expected
      }
    }
  }
}

test "whatever I've turned down, answering as carrying on would have doesn't change how it goes on" (
  seed: u64,
  mix: u8,
  porter: Porter,
  pick: u8,
) {
  set_time_limit(120s)
  for question in each_question(seed, mix, porter) {
    var story = copy question
    options = (story.day().prompt else never).options
    story.choose(options[Int(pick) % options.size])
    finished = carried_on(story)
    while story.day().prompt is some(prompt) {
      next = finished.records[Int(porter)][story.records[Int(porter)].size]

      // Nobody is asked about a late gesture.
      if not prompt.options.has(next.choice) { break }

      story.choose(next.choice)
      expect carried_on(story) == finished
    }
  }
}
