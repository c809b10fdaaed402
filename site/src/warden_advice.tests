import ./clock { time_text }
import ./day { Day }
import ./playing { ending, lived_either_way, lived_in_a_crowd, patchwork, played }
import ./stories { four_delivered, only_the_stove, perfect_day }
import ./story { story_of }
import ./wording { label }

fn summary(advice: Advice) -> List<Text> {
  advice.changes.map(change => {
    (from, to) = (label(change.from, change.place), label(change.to, change.place))
    "{advice.porter.title}, {change.place.title}, {time_text(change.time)}: {to}, not {from}"
  })
}

fn in_the_book(advice: Advice) -> Story {
  var story = advice.better
  story.move_on()
  story
}

// Loads delivered, loads delivered without a dent, and dents taken away, so that more is better.
fn score(day: Day) -> (Int, Int, Int) {
  endings = Porter.all.map(porter => ending(day, porter))
  (
    endings.count(((place, _, _)) => place == :hut),
    endings.count(((place, _, dents)) => place == :hut and dents == 0),
    -endings.sum(((_, _, dents)) => dents),
  )
}

test "one change saves the dented mirror, and then it takes two to bring Berta home" {
  first = advise(four_delivered()) else never
  expect summary(first) == ["Ilse, Dairy, 8:30: Sit for a while, not Press on"]
  expect score(first.better.day()) == (4, 4, 0)

  second = advise(in_the_book(first)) else never
  expect summary(second) == [
    "Berta, Dairy, 9:50: Press on, not Sit for a while",
    "Berta, Dairy, 10:00: Make for the Gully, not Make for the Larch Wood",
  ]
  expect score(second.better.day()) == (5, 5, 0)
  expect ending(second.better.day(), :berta) == (:hut, "17:10", 0)
}

test "a tie goes to the porter who's first in the book, and then there's no way" {
  advice = advise(only_the_stove()) else never
  expect summary(advice) == ["Anselm, Dairy, 9:50: Make for the Gully, not Make for the Larch Wood"]
  expect score(advice.better.day()) == (4, 4, 0)
  expect advise(in_the_book(advice)) is none
}

test "nothing beats a perfect day" { expect advise(played(perfect_day)) is none }

// A slow model of the warden, who sits down and plays: each trial is a whole story, told from dawn.
data Trial { story: Story, changes: List<Change> }

fn trials_after(trial: Trial) -> List<Trial> {
  player = trial.story.player else never
  var undone = copy trial.story
  var found = List<Trial>()
  for position, made in reverse trial.story.records[Int(player)] {
    if trial.changes.any(change => change.position == position) { break }

    undone.undo()
    day = undone.day()
    options = (day.prompt else never).options.filter(option => option != made.choice)
    found = options.map(option => {
      var story = undone
      story.choose(option)
      story.carry_on()
      change = Change {
        position,
        place: made.place,
        time: day.scene.now,
        from: made.choice,
        to: option,
      }

      Trial { story, changes: trial.changes + [change] }
    }) + found
  }

  found
}

fn first_best(trials: [Trial], today: Story) -> Trial? {
  scores = trials.map(trial => score(trial.story.day()))
  best = try scores.max()
  if best > score(today.day()) { trials[scores.find(best) else never] } else { none }
}

fn model(today: Story) -> Trial? {
  singles = Porter.all.flat_map(porter => {
    var story = today
    story.relive(porter)
    story.carry_on()
    trials_after(Trial { story, changes: [] })
  })

  first_best(singles, today) else return first_best(singles.flat_map(trials_after), today)
}

// Follows the warden until he has no more to say, so that pairs of changes get their turn.
fn expect_the_models_advice(take start: Story) {
  var story = start
  while score(story.day()) != (5, 5, 0) {
    expected = model(story)
    found = advise(story)
    expect found.map(advice => Trial { story: advice.better, changes: advice.changes }) == expected
    story = in_the_book(found else return)
  }
}

// A story takes the model a second or so, which is too long for hundreds of generated seeds.
test "the warden advises what trying every change by hand would find" {
  set_time_limit(120s)
  expect_the_models_advice(story_of(lived_either_way(u64(each(0..8)), each(false, true))))
}

test "so he does when few climbs go as they were recorded" {
  set_time_limit(120s)
  seed = u8(each(0..8))
  expect_the_models_advice(patchwork(seed, 3 * seed + 5))
}

// That settles the advice in about one crowded story in a thousand, and a search found this one.
test "so he does when what his first change turned down is on offer after his second" {
  set_time_limit(120s)
  expect_the_models_advice(story_of(lived_in_a_crowd(2800)))
}
