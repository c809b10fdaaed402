import ./playing {
  answer, decisions, ending, first_choices, improvised, patchwork, patchworks, played, timetable,
}
import ./stories { kind_berta, only_the_mirror, perfect_day, with_a_late_gesture }

// The story that has these records, whether or not a player could have made them. With no player,
// its guest book is open. This is here because no other file can write a story's fields.
pub fn story_of(records: Records, player: Porter? = none) -> Story { Story { records, player } }

test "the next climb can't begin until this one is over" {
  (climb, next) = each((first_choices(3, kind_berta), Porter.berta), (kind_berta, Porter.anselm))
  var story = played([climb])
  story.move_on()
  expect story.player == next
}

test "a choice that isn't on offer is ignored" {
  var story = played([""])
  story.choose(:force)
  expect story == played([""])
}

test "undo takes back a choice, but never reaches into an earlier climb" {
  var story = played([kind_berta, ""])
  story.choose(:halt(:rest))
  expect story.can_undo()
  story.undo()
  story.undo()
  expect story == played([kind_berta, ""]) and not story.can_undo()
}

test "all five loads can arrive without a dent" {
  story = played(perfect_day)
  expect story.player is none
  expect story.day().scene.walkers.all(walker => walker.stage == :home and walker.dents == 0)
}

test "a climb that's lived again can be given up for the old one" {
  var story = played(perfect_day)
  story.relive(:ilse)
  expect story.day().prompt?.porter == :ilse
  story.choose(:halt(:rest))
  story.keep_old_climb()
  expect story == played(perfect_day)
}

test "a choice never changes what the player has already seen" (picks: [u8; 90]) {
  var story = played([""])
  for pick in picks {
    seen = story.day()
    if seen.prompt is some(prompt) {
      choice = prompt.options[Int(pick) % prompt.options.size]
      story.choose(choice)
      log = story.day().log
      expect log[..seen.log.size] == seen.log
      expect log[seen.log.size].deed == :chose(prompt.topic, choice)
    } else {
      // Left to themselves, the porters have just the day that the player saw.
      expect tell(story.records, none).log == seen.log
      story.move_on()
      story.relive(Porter.all[Int(pick) % porter_count])
    }
  }
}

// Saved before late gestures were made. Ilse has just helped Berta, whom Anselm now helps first.
const old_save: [u8] = embed "old_save.json"

test "a story from under the old rules opens with every choice, and can be played on" {
  text = (old_save.utf8() else never).trim()
  var story = json.decode<Story>(text)
  expect json.encode(story) == text
  expect story.day().prompt?.options == [:toward(:berta, :greet), :toward(:berta, :block)]

  story.choose(:toward(:berta, :greet))
  expect story.records.map(record => record.size) == [12, 13, 4]
  expect story.day().prompt?.topic == :meeting(:anselm)
}

test "a choice never changes the past, even if the rest of the record is from another day" (
  seed: u64,
  picks: [u8; 12],
) {
  stories = patchworks(seed)
  for player in Porter.all {
    var story = story_of(stories[1 << Int(player)], player: player)
    for pick in picks {
      seen = story.day()
      prompt = seen.prompt else break
      choice = prompt.options[Int(pick) % prompt.options.size]
      story.choose(choice)
      log = story.day().log
      expect log[..seen.log.size] == seen.log
      expect log[seen.log.size].deed == :chose(prompt.topic, choice)
    }
  }
}

test "going back changes nothing that happened before that moment" (seed: u64, mix: u8) {
  told = patchwork(seed, mix)
  log = told.day().log
  for porter in Porter.all {
    for place in Place.all {
      var story = copy told
      story.go_back(porter, place)
      moment = log.find_where(entry => {
        entry.porter == porter and entry.place() == place and entry.deed is :chose(_, _)
      }) else {
        expect story == told
        continue
      }

      day = story.day()
      expect day.log == log[..moment] and day.scene == log[moment].scene
      expect day.prompt?.porter == porter
      expect decisions(day, porter) == story.records[Int(porter)]
      expect improvised(day, porter) == []
    }
  }
}

test "going back and carrying on at once gives the same day again" (seed: u64, mix: u8) {
  told = patchwork(seed, mix)
  day = told.day()
  for porter in Porter.all {
    for place in Set.of(decisions(day, porter).map(decision => decision.place)) {
      var story = copy told
      story.go_back(porter, place)
      story.carry_on()
      expect story.day().log == day.log and story.day().scene == day.scene
      expect story.records[Int(porter)] == decisions(day, porter)
    }
  }
}

test "carrying on keeps the day so far, and Undo goes back a choice at a time" (
  seed: u64,
  mix: u8,
  porter: Porter,
  picks: [u8; 8],
) {
  told = patchwork(seed, mix)
  var story = copy told
  story.relive(porter)
  for pick in picks {
    seen = story.day()
    prompt = seen.prompt else break
    var finished = copy story
    finished.carry_on()
    day = finished.day()
    expect day.prompt is none and day.log[..seen.log.size] == seen.log

    for entry in reverse day.log[seen.log.size..] {
      if entry.decision_of(porter) is none { continue }

      finished.undo()
      expect finished.day().scene == entry.scene
    }

    expect finished == story
    story.choose(prompt.options[Int(pick) % prompt.options.size])
  }
}

test "a late gesture of the old climb is made in carrying on" {
  // Held up by Anselm on the Footbridge, Berta needs the hand that he once gave her.
  var story = story_of(played(with_a_late_gesture + ["", ""]).records)
  story.go_back(:anselm, :footbridge)
  expect not (story.day().prompt else never).options.has(:toward(:berta, :help))
  story.carry_on()
  expect timetable(story.day(), :anselm, :footbridge)[..2]
    == [("9:40", :toward(:berta, :block)), ("9:50", :toward(:berta, :help))]
}

// The day of `only_the_mirror`, once the player has gone back, made these choices and carried on.
fn gone_back_to(porter: Porter, place: Place, choices: Str) -> Day {
  var story = only_the_mirror()
  story.go_back(porter, place)
  answer(edit story, choices)
  story.carry_on()
  story.day()
}

test "when a say goes on, the choice that I replaced gives way to the old temperament" {
  day = gone_back_to(:odile, :footbridge, "Borrow Ilse's crampons")
  expect timetable(day, :odile, :footbridge)[..2]
    == [("8:20", :toward(:ilse, :borrow(:crampons))), ("8:20", :toward(:ilse, :go_around))]
  expect day.scene.walker(:ilse).dents == 0 and ending(day, :berta) == (:hut, "21:00", 1)
}

test "a block that I replaced doesn't come back as a late gesture" {
  day = gone_back_to(:odile, :dairy, "Greet Berta")
  expect timetable(day, :odile, :dairy) == [
    ("8:50", :toward(:berta, :greet)),
    ("8:50", :halt(:press_on)),
    ("9:00", :walk(:to_larches)),
  ]
  expect ending(day, :berta) == (:hut, "17:40", 1)
}

const as_matteo_told_it =
  "Borrow Anselm's blanket, Borrow Anselm's crampons, Edge around Anselm, Block Odile's way"

test "answering as the book told it turns nothing down" {
  day = gone_back_to(:matteo, :larches, as_matteo_told_it)
  expect timetable(day, :matteo, :larches).has(("13:00", :toward(:berta, :block)))
  expect timetable(day, :matteo, :larches).has(("14:10", :toward(:anselm, :abandon)))
  expect day.log == only_the_mirror().day().log and ending(day, :matteo) == (:hut, "20:10", 0)
}

test "the other choices at a place stand when one is turned down" {
  day = gone_back_to(:matteo, :larches, "{as_matteo_told_it}, Greet Berta")
  in_the_wood = timetable(day, :matteo, :larches)
  expect not in_the_wood.any(((_, choice)) => choice == :toward(:berta, :block))
  expect in_the_wood.has(("13:00", :cross(:creep)))
  expect in_the_wood.has(("14:00", :toward(:anselm, :abandon)))
  expect ending(day, :matteo) == (:hut, "20:40", 0)
}
