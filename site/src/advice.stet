// What the warden advises, and the story that comes of following him.
import ./porters { Porter }
import ./story { Story }
import ./tally { tally }
import ./warden { Change, best_plan }

// All that he promises is read from `better`, which is the very story that "Show me" saves.
pub type Advice {
  pub readonly today: Story,
  pub readonly better: Story,
  pub readonly porter: Porter,
  pub readonly changes: List<Change>,
}

// This is none if he can't see a way.
pub fn advise(today: Story) -> Advice? {
  require today.is_told()

  plan = try best_plan(today.day())
  better = followed(today, plan.porter, plan.changes)
  if not tally(better.day().scene).beats(tally(today.day().scene)) {
    panic("the warden's plan doesn't do what he worked out")
  }

  Advice { today, better, porter: plan.porter, changes: plan.changes }
}

// These are just the steps that a player would take.
fn followed(today: Story, porter: Porter, changes: [Change]) -> Story {
  var story = today
  story.relive(porter)
  story.carry_on()
  for change in changes {
    for _ in change.position..story.records[Int(porter)].size { story.undo() }
    story.choose(change.to)
    story.carry_on()
  }

  story
}
