// What the warden advises, and the story that comes of following him.
import ./porters { Porter }
import ./story { Story }
import ./tally { tally }
import ./warden_search { Change, best_plan }

// All that he promises is read from `better`, which is the very story that "Show me" saves.
pub type Advice {
  pub readonly today: Story,
  pub readonly better: Story,
  pub readonly porter: Porter,
  pub readonly changes: List<Change>,
}
  // Following it beats the old day, and puts nothing at risk.
  claim tally(@better.day().scene).beats(tally(@today.day().scene))
  claim @better.is_reliving_of(@today, @porter)

// This is none if he can't see a way.
pub fn advise(today: Story) -> Advice? {
  require today.is_told()
  claim if result is some(advice) { advice.today == today }

  plan = try best_plan(today.records)
  better = followed(today, plan.porter, plan.changes)
  if not tally(better.day().scene).beats(tally(today.day().scene)) {
    panic("the warden's plan doesn't do what he worked out")
  }

  Advice { today, better, porter: plan.porter, changes: plan.changes }
}

// These are just the steps that a player would take.
fn followed(today: Story, porter: Porter, changes: [Change]) -> Story {
  proved require today.is_told()
  claim result.is_reliving_of(today, porter)

  var story = today
  story.relive(porter)
  story.carry_on()
  for change in changes {
    invariant story.is_reliving_of(today, porter)

    for _ in change.position..story.records[Int(porter)].size { story.undo() }

    story.choose(change.to)
    story.carry_on()
  }

  story
}
