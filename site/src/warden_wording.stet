// How the warden puts his advice.
import ./clock { time_text }
import ./narration { at }
import ./porters { Porter }
import ./scene { Walker }
import ./tally { tally }
import ./warden_advice { Advice }
import ./warden_search { Change }
import ./wording { label }

pub const no_way = "I've turned it over and over, and I can't see a way. It would take more than a change or two in one climb."

pub fn preamble(advice: Advice) -> Text {
  things = if advice.changes.size == 1 { "one thing" } else { "two things" }
  "Forty years I've watched that trail. If I were {advice.porter.title}, I'd do {things} differently."
}

pub fn instruction(change: Change) -> Text {
  (from, to) = (label(change.from, change.place), label(change.to, change.place))
  "At {time_text(change.time)} {at(change.place)}, “{to}” in place of “{from}”."
}

pub fn promise(advice: Advice) -> Text {
  promised = tally(advice.better.day().scene)
  "Do that, and I promise you {promised.delivered} delivered, {promised.perfect} without a dent."
}

// A sentence for everyone whose delivery or dents would change, for better or worse.
pub fn differences(advice: Advice) -> List<Text> {
  (today, better) = (advice.today.day().scene, advice.better.day().scene)
  Porter.all.filter_map(porter => {
    (was, would_be) = (condition_of(today.walker(porter)), condition_of(better.walker(porter)))
    if was == would_be { return none }
    some("{porter.title}'s {porter.load.name} would be {would_be}. Today it's {was}.")
  })
}

fn condition_of(walker: Walker) -> Text { condition(walker.stage == :home, walker.dents) }

table condition(is_home: Bool, dents: Int) -> Text {
  true  | 0 => "here without a dent"
  true  | _ => "here with {dents.with_noun("dent", "dents")}"
  false | 0 => "out on the mountain, unharmed"
  false | _ => "out on the mountain with {dents.with_noun("dent", "dents")}"
}
