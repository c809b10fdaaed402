// Ways for a test to live some climbs, and to see how they went.
//
// A climb is written as the labels of its choices, joined by commas, with a place's name standing
// for "Make for the" place: "Take the rope, Footbridge, Use the rope". "" has no choices yet.
import random
import ./choices { Choice, Decision }
import ./clock { time_text }
import ./day { Day, tell }
import ./mountain { Place }
import ./options { options_for }
import ./porters { Porter, porter_count }
import ./records { Records }
import ./scene { Scene }
import ./story { Story, story_of }
import ./turns { Prompt }
import ./wording { label }

// The story of a player who lives these climbs in turn. It's left in the last of them, unless that
// finishes the fifth and so opens the guest book.
pub fn played(climbs: [Str]) -> Story {
  var story = Story()
  for climb in climbs {
    if story.day().prompt is none {
      story.move_on()
    } else {
      // Unlike a player, a test may leave a climb unfinished. Its porter improvises the rest.
      story = story_of(story.records + [[]], player: story.next_porter())
    }

    answer(edit story, climb)
  }

  if climbs.size == porter_count { story.move_on() }
  story
}

// Makes some more choices in the climb that's being lived.
pub fn answer(edit story: Story, choices: Str) {
  for name in names_in(choices) {
    prompt = story.day().prompt else panic("the climb is over")
    choice = prompt.options.first_where(choice => label(choice, prompt.place) == full_label(name))
    story.choose(choice else panic("the choice isn't on offer"))
  }
}

pub fn first_choices(count: Int, climb: Str) -> Text { names_in(climb)[..count].join(", ") }

pub fn spelled_out(decisions: [Decision]) -> Text {
  decisions.map(made => label(made.choice, made.place).replace("Make for the ", "")).join(", ")
}

pub fn names_in(choices: Str) -> List<Text> {
  if choices.is_empty() { [] } else { choices.split_text(", ").list().map(name => Text(name)) }
}

pub fn full_label(name: Str) -> Text {
  if Place.all.any(place => place.title == name) { "Make for the {name}" } else { name }
}

// The story's day when nobody is asked anything, so that the player's porter improvises too.
pub fn unattended(story: Story) -> Day { tell(story.records, none) }

// Lives all five climbs to their ends, choosing at random.
pub fn lived_at_random(seed: u64) -> Records { lived_by_lot(seed, (_, _) => 1) }

// Even odds scatter the porters, so that three are seldom at an obstacle at once. These porters
// mostly go one way, and linger there.
pub fn lived_in_a_crowd(seed: u64) -> Records {
  lower: Place = if seed % 2 == 0 { :gully } else { :larches }
  upper: Place = if seed % 4 < 2 { :ridge } else { :glacier }
  lived_by_lot(seed, (scene, choice) => match choice {
    :walk(trail) if [:footbridge, lower, upper].has(trail.to) => 20
    :toward(other, :help) if scene.walker(other).is_stuck() => 20
    :cross(:creep | :attempt) | :toward(_, :block | :greet) | :halt(:rest) => 5
    else => 1
  })
}

pub fn lived_either_way(seed: u64, is_crowded: Bool) -> Records {
  if is_crowded { lived_in_a_crowd(seed) } else { lived_at_random(seed) }
}

// Every way to take each climb from one of two crowded stories, so that few go as they were
// recorded. It's like that once climbs have been lived again, or in a save from under other rules.
pub fn patchworks(seed: u64) -> List<Records> {
  stories = [lived_in_a_crowd(seed), lived_in_a_crowd(seed +% 4)]
  List.filled_by(
    32,
    mix => Porter.all.map(porter => stories[(mix >> Int(porter)) & 1][Int(porter)]),
  )
}

// One of those, as a story whose guest book is open.
pub fn patchwork(seed: u64, mix: u8) -> Story { story_of(patchworks(seed)[Int(mix) % 32]) }

fn lived_by_lot(seed: u64, tickets: fn(Scene, Choice) -> Int) -> Records {
  var dice = random.new(seed)
  var records: Records = []
  for index, porter in Porter.all {
    records.push([])
    loop {
      day = tell(records, porter)
      prompt = day.prompt else break
      hat = prompt.options.flat_map(option => List.filled(tickets(day.scene, option), option))
      records[index].push(Decision { place: prompt.place, choice: hat[dice.below(hat.size)] })
    }
  }

  records
}

pub fn decisions(day: Day, porter: Porter) -> List<Decision> {
  day.log.filter(entry => entry.porter == porter).filter_map(entry => {
    :chose(_, choice) = entry.deed else return none
    some(Decision { place: entry.place(), choice })
  })
}

// Each question that anyone answered that day, as it would be put to the player.
pub fn questions_of(day: Day) -> List<(Prompt, Scene)> {
  day.log.filter_map(entry => {
    :chose(topic, _) = entry.deed else return none
    options = options_for(entry.scene, entry.porter, topic)
    some((Prompt { porter: entry.porter, place: entry.place(), topic, options }, entry.scene))
  })
}

// What the porter chose at one place, and when.
pub fn timetable(day: Day, porter: Porter, place: Place) -> List<(Text, Choice)> {
  day.log.filter(entry => entry.porter == porter and entry.place() == place).filter_map(entry => {
    :chose(_, choice) = entry.deed else return none
    some((time_text(entry.scene.now), choice))
  })
}

// Where and when the porter's day ended, and with how many dents.
pub fn ending(day: Day, porter: Porter) -> (Place, Text, Int) {
  walker = day.scene.walker(porter)
  (walker.place, time_text(walker.busy_until), walker.dents)
}

pub fn improvised(day: Day, porter: Porter) -> List<Choice> {
  day.log.filter_map(entry => {
    :chose(_, choice) = entry.deed else return none
    if entry.porter == porter and entry.is_improvised(day.records) { some(choice) } else { none }
  })
}
