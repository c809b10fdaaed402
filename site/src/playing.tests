// Ways for a test to live some climbs, and to see how they went.
import random
import ./choices { Choice, Decision }
import ./clock { time_text }
import ./day { Day, Prompt, Records, tell }
import ./mountain { Place }
import ./options { options_for }
import ./porters { Porter }
import ./scene { Scene }
import ./story { Story, story_of }

// Berta takes the rope and the ferry, catches the goat, and waits in the Gully from 10:50.
pub const kind_berta: List<Choice> = [
  :halt(:pack(:rope)), :ferry(true), :halt(:favor), :walk(:to_gully), :cross(:attempt),
  :wait_for_help,
]

// Berta keeps the rope to herself, saws her way up the Gully, and reaches the hut at 16:30.
pub const hasty_berta: List<Choice> = [
  :halt(:pack(:rope)), :walk(:to_footbridge), :cross(:use_tool(:rope)), :keep(:rope),
  :walk(:from_footbridge), :halt(:press_on), :walk(:to_gully), :cross(:attempt), :force,
  :walk(:from_gully), :halt(:pocket(:lantern)), :walk(:to_ridge), :cross(:use_tool(:rope)),
  :keep(:rope), :walk(:from_ridge),
]

// Anselm passes hasty Berta on the Footbridge, and she holds him up there, which costs her ten
// minutes. So she's sawing in the Gully from 10:50, and he finds her at 11:30.
pub const after_hasty_berta: List<Choice> = [
  :halt(:press_on), :walk(:to_footbridge), :toward(:berta, :greet), :cross(:rush),
  :walk(:from_footbridge), :halt(:press_on), :walk(:to_gully),
]

// Berta leaves the lantern at the Chapel, and is stuck on the Ridge for the night.
pub const benighted_berta: List<Choice> = [
  :halt(:press_on), :ferry(true), :halt(:press_on), :walk(:to_larches), :cross(:creep),
  :walk(:from_larches), :halt(:press_on), :walk(:to_ridge), :cross(:attempt), :wait_for_help,
]

// Anselm is far behind her, and reaches the Chapel at 17:20.
pub const late_anselm: List<Choice> = [
  :halt(:rest), :walk(:to_footbridge), :cross(:creep), :walk(:from_footbridge), :halt(:rest),
  :walk(:to_larches), :cross(:attempt), :force, :walk(:from_larches),
]

// He goes on from there, and finds her asleep in his way at 19:00.
pub const anselm_by_lantern = late_anselm + [:halt(:pocket(:lantern)), :walk(:to_ridge)]

// Anselm helped Berta on the Footbridge. Once Ilse has been lived, that chance comes after his say.
pub const with_a_late_gesture: List<List<Choice>> = [
  [
    :halt(:pack(:crampons)), :walk(:to_footbridge), :cross(:creep), :walk(:from_footbridge),
    :halt(:rest), :walk(:to_larches), :cross(:creep), :walk(:from_larches),
    :halt(:pocket(:lantern)), :walk(:to_ridge), :cross(:attempt), :wait_for_help,
  ],
  [
    :halt(:pack(:blanket)), :walk(:to_footbridge), :toward(:berta, :help), :cross(:rush),
    :walk(:from_footbridge), :toward(:berta, :block), :halt(:pocket(:butter)), :walk(:to_larches),
    :cross(:attempt), :force, :toward(:berta, :block), :walk(:from_larches), :halt(:rest),
  ],
  [:halt(:rest), :walk(:to_footbridge)],
]

// Lives one climb after another. A script may stop early, and its porter then improvises the rest.
pub fn lived(scripts: [List<Choice>]) -> Records { lived_after([], scripts) }

pub fn lived_after(earlier: Records, scripts: [List<Choice>]) -> Records {
  var records = earlier
  for script in scripts {
    index = records.size
    records.push([])
    for choice in script {
      prompt = tell(records, Porter.all[index]).prompt else panic("the climb is over")
      if not prompt.options.has(choice) { panic("the choice isn't on offer") }
      records[index].push(Decision { place: prompt.place, choice })
    }
  }

  records
}

// The story of a player who makes these choices, and moves on from each climb that they finish.
pub fn played(scripts: [List<Choice>]) -> Story {
  var story = Story()
  story.move_on()
  for script in scripts {
    for choice in script { story.choose(choice) }
    story.move_on()
  }

  story
}

// Lives all five climbs to their ends, choosing at random.
pub fn lived_at_random(seed: u64) -> Records { lived_by_lot(seed, (_, _) => 1) }

// Even odds scatter the porters, so that three are seldom at an obstacle at once. These porters
// mostly go one way, and linger there.
pub fn lived_in_a_crowd(seed: u64) -> Records {
  lower: Place = if seed % 2 == 0 { :gully } else { :larches }
  upper: Place = if seed % 4 < 2 { :ridge } else { :glacier }
  lived_by_lot(seed, (scene, choice) => match choice {
    :walk(trail) if [:footbridge, lower, upper].has(trail.to) => 20
    :toward(other, :help) if scene.walker(other).is_stuck() => 20
    :cross(:creep | :attempt) | :toward(_, :block | :greet) | :halt(:rest) => 5
    else => 1
  })
}

pub fn lived_either_way(seed: u64, is_crowded: Bool) -> Records {
  if is_crowded { lived_in_a_crowd(seed) } else { lived_at_random(seed) }
}

// Every way to take each climb from one of two crowded stories, so that few go as they were
// recorded. It's like that once climbs have been lived again, or in a save from under other rules.
pub fn patchworks(seed: u64) -> List<Records> {
  stories = [lived_in_a_crowd(seed), lived_in_a_crowd(seed +% 4)]
  List.filled_by(
    32,
    mix => Porter.all.map(porter => stories[(mix >> Int(porter)) & 1][Int(porter)]),
  )
}

// One of those, as a story whose guest book is open.
pub fn patchwork(seed: u64, mix: u8) -> Story { story_of(patchworks(seed)[Int(mix) % 32]) }

fn lived_by_lot(seed: u64, tickets: fn(Scene, Choice) -> Int) -> Records {
  var dice = random.new(seed)
  var records: Records = []
  for index, porter in Porter.all {
    records.push([])
    loop {
      day = tell(records, porter)
      prompt = day.prompt else break
      hat = prompt.options.flat_map(option => List.filled(tickets(day.scene, option), option))
      records[index].push(Decision { place: prompt.place, choice: hat[dice.below(hat.size)] })
    }
  }

  records
}

pub fn decisions(day: Day, porter: Porter) -> List<Decision> {
  day.log.filter(entry => entry.porter == porter).filter_map(entry => {
    :chose(_, choice) = entry.deed else return none
    some(Decision { place: entry.place(), choice })
  })
}

// Each question that anyone answered that day, as it would be put to the player.
pub fn questions_of(day: Day) -> List<(Prompt, Scene)> {
  day.log.filter_map(entry => {
    :chose(topic, _) = entry.deed else return none
    options = options_for(entry.scene, entry.porter, topic)
    some((Prompt { porter: entry.porter, place: entry.place(), topic, options }, entry.scene))
  })
}

// What the porter chose at one place, and when.
pub fn timetable(day: Day, porter: Porter, place: Place) -> List<(Text, Choice)> {
  day.log.filter(entry => entry.porter == porter and entry.place() == place).filter_map(entry => {
    :chose(_, choice) = entry.deed else return none
    some((time_text(entry.scene.now), choice))
  })
}

// Where and when the porter's day ended, and with how many dents.
pub fn ending(day: Day, porter: Porter) -> (Place, Text, Int) {
  walker = day.scene.walker(porter)
  (walker.place, time_text(walker.busy_until), walker.dents)
}

pub fn improvised(day: Day, porter: Porter) -> List<Choice> {
  day.log.filter_map(entry => {
    :chose(_, choice) = entry.deed else return none
    if entry.porter == porter and entry.is_improvised(day.records) { some(choice) } else { none }
  })
}

// A day on which all five loads arrive without a dent.
pub const perfect_day: List<List<Choice>> = [
  [
    :halt(:pack(:blanket)), :ferry(true), :halt(:press_on), :walk(:to_larches),
    :cross(:use_tool(:blanket)), :leave(:blanket), :walk(:from_larches), :halt(:favor),
    :walk(:to_ridge), :cross(:attempt), :wait_for_help,
  ],
  [
    :halt(:pack(:rope)), :walk(:to_footbridge), :cross(:creep), :walk(:from_footbridge),
    :halt(:pocket(:butter)), :walk(:to_gully), :cross(:stroll), :walk(:from_gully), :halt(:favor),
    :toward(:berta, :greet), :walk(:to_ridge), :cross(:use_tool(:rope)), :leave(:rope),
    :toward(:berta, :help), :walk(:from_ridge),
  ],
  [
    :halt(:pack(:blanket)), :ferry(true), :halt(:rest), :walk(:to_larches), :cross(:stroll),
    :walk(:from_larches), :halt(:press_on), :walk(:to_ridge), :toward(:anselm, :help),
    :walk(:from_ridge),
  ],
  [
    :halt(:press_on), :ferry(true), :toward(:berta, :greet), :toward(:anselm, :greet),
    :halt(:press_on), :walk(:to_gully), :toward(:anselm, :borrow(:crampons)), :walk(:from_gully),
    :halt(:rest), :toward(:anselm, :lend(:crampons)), :walk(:to_glacier), :cross(:creep),
    :walk(:from_glacier),
  ],
  [
    :halt(:pack(:blanket)), :ferry(true), :halt(:pocket(:butter)), :walk(:to_gully),
    :cross(:use_tool(:butter)), :leave(:butter), :walk(:from_gully), :halt(:pocket(:lantern)),
    :walk(:to_glacier), :cross(:attempt), :wait_for_help, :toward(:matteo, :help),
    :walk(:from_glacier),
  ],
]
