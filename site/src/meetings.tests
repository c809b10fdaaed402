import ./choices { Choice, Decision }
import ./cues { cue_for, next_porter }
import ./effects { arrive, carry_out }
import ./playing {
  answer, decisions, ending, improvised, played, spelled_out, timetable, unattended,
}
import ./scene { Stage, dawn }
import ./stories {
  after_hasty_berta, after_kind_berta, anselm_at_the_dairy, anselm_by_lantern, benighted_berta,
  hasty_berta, kind_berta, late_anselm,
}
import ./story { story_of }

test "a porter who's wedged in the way can be helped, borrowed from or passed" {
  day = played([hasty_berta, after_hasty_berta]).day()
  expected: List<Gesture> = [:help, :borrow(:rope), :go_around, :climb_over]
  expect day.prompt?.options == expected.map(gesture => Choice.toward(:berta, gesture))
}

test "once she's freed, Berta improvises the rest of a climb that she never made" {
  day = unattended(played([kind_berta, "{after_kind_berta}, Help Berta through"]))
  expect improvised(day, :berta).has(:halt(:favor))
  expect improvised(day, :berta).has(:walk(:to_glacier))
  expect ending(day, :berta).0 == :hut
}

test "help cuts the sawing short, and Berta repeats the rest of her climb sooner" {
  day = unattended(played([hasty_berta, "{after_hasty_berta}, Help Berta through"]))
  expect ending(day, :berta) == (:hut, "15:40", 1)

  // She blocked him at the Footbridge, but can't once he has helped her.
  expect improvised(day, :berta)[..2] == [:toward(:anselm, :block), :toward(:anselm, :greet)]
}

test "borrowing the rope leaves its owner stuck further up" {
  anselm = "{after_hasty_berta}, Borrow Berta's rope, Edge around Berta"
  day = unattended(played([hasty_berta, anselm]))
  expect improvised(day, :berta) == [:toward(:anselm, :block), :cross(:attempt), :force]
  expect ending(day, :berta) == (:hut, "18:20", 2)
}

test "a porter who borrowed the rope and then helped does both again, in that order" {
  anselm = "{after_hasty_berta}, Borrow Berta's rope, Help Berta through"
  day = unattended(played([hasty_berta, anselm]))
  expect spelled_out(decisions(day, :anselm)).starts_with(anselm)
}

test "climbing over a sofa dents the sofa" {
  day = played([hasty_berta, "{after_hasty_berta}, Climb over Berta"]).day()
  expect day.scene.walker(:berta).dents == 2 and day.scene.walker(:anselm).dents == 1
}

test "a block holds the other porter up for forty minutes" {
  day = played([kind_berta, "{anselm_at_the_dairy}, Block Berta's way"]).day()
  expect ending(day, :berta) == (:dairy, "10:10", 0)
}

test "a rope can't be borrowed while it's in use, or straight after it was handed over" {
  var scene = dawn([:berta, :anselm])
  scene.kit.hand(:rope, :porter(:berta))
  expect gestures(scene, :anselm, :berta).has(:borrow(:rope))

  scene.begin(:berta, :using(:rope), 20)
  expect not gestures(scene, :anselm, :berta).has(:borrow(:rope))

  make_gesture(edit scene, :berta, :anselm, :lend(:rope))
  expect scene.kit.holds(:anselm, :rope)
  expect gestures(scene, :anselm, :berta) == [:greet, :block]
}

test "the butter isn't passed to someone who's already through the Gully" {
  var scene = dawn([:berta, :odile])
  scene.kit.hand(:butter, :porter(:berta))
  for edit walker in scene.walkers { walker.place = :gully }

  scene.begin(:odile, :facing, 0)
  expect gestures(scene, :berta, :odile).has(:lend(:butter))
  scene.begin(:odile, :ready, 0)
  expect not gestures(scene, :berta, :odile).has(:lend(:butter))
}

test "the lantern can be lent or borrowed, whatever the load" {
  taker = Porter.all[each(1..Porter.all.size)]
  var scene = dawn([:berta, taker])
  scene.kit.hand(:lantern, :porter(:berta))
  expect gestures(scene, :berta, taker).has(:lend(:lantern))
  expect gestures(scene, taker, :berta).has(:borrow(:lantern))
}

test "within a minute, a porter finishes with a tool or a jam before a newcomer has their say" {
  var scene = dawn([:berta, :anselm])
  scene.now = 10 * 60
  for edit walker in scene.walkers { walker.place = :ridge }
  scene.begin(:anselm, each(Stage.using(:rope), Stage.jammed), 0)
  arrive(edit scene, :berta)
  expect next_porter(scene) == :anselm
}

test "a newcomer speaks first, but of two who came in one minute it's the one who was lived first" {
  var scene = dawn([:berta, :anselm])
  scene.now = 10 * 60
  scene.begin(:berta, :halting, 0)
  arrive(edit scene, :anselm)
  expect next_porter(scene) == :anselm
  arrive(edit scene, :berta)
  expect next_porter(scene) == :berta
}

test "a porter who has already said hello gets another say when the other gets stuck" {
  var scene = dawn([:berta, :anselm])
  for edit walker in scene.walkers { walker.place = :gully }
  scene.begin(:berta, :facing, 0)
  scene.begin(:anselm, :facing, 0)

  carry_out(edit scene, :anselm, :toward(:berta, :greet))
  expect cue_for(scene, :anselm) == :ask(:crossing)
  carry_out(edit scene, :berta, :cross(:attempt))
  expect cue_for(scene, :anselm) == :ask(:meeting(:berta))
}

test "that second say lapses once the other is free, so one block isn't made twice" {
  berta = "Sit for a while, Take the ferry and leave it, Pocket the butter, Larch Wood, Inch along"
  anselm = "Greet Berta, Take nothing, Footbridge, Inch along, Dairy, Sit for a while, Larch Wood, Try it anyway, Force it"

  // Her chance to help only comes once Matteo is there, so no first climb could give this record.
  ilse = [
    Decision { place: :station, choice: :halt(:rest) },
    Decision { place: :station, choice: :walk(:to_footbridge) },
    Decision { place: :footbridge, choice: :toward(:anselm, :block) },
    Decision { place: :footbridge, choice: :cross(:attempt) },
    Decision { place: :footbridge, choice: :force },
    Decision { place: :footbridge, choice: :walk(:from_footbridge) },
    Decision { place: :dairy, choice: :halt(:press_on) },
    Decision { place: :dairy, choice: :walk(:to_larches) },
    Decision { place: :larches, choice: :toward(:anselm, :help) },
  ]

  // While Matteo creeps through the Larch Wood, Anselm gets stuck there, and Ilse frees him.
  matteo = "Greet Berta, Block Ilse's way, Take the blanket, Footbridge, Greet Ilse, Edge around Ilse, Go straight through, Dairy, Block Anselm's way, Sit for a while, Larch Wood, Block Anselm's way, Inch along"
  var story = story_of(played([berta, anselm]).records + [ilse, []], player: :matteo)
  answer(edit story, matteo)
  day = story.day()
  expect decisions(day, :ilse).any(made => made.choice == :toward(:anselm, :help))
  expect spelled_out(decisions(day, :matteo)) == matteo
}

// How long until Berta is free, if she's helped now with this long still to go.
fn minutes_once_helped(stage: Stage, remaining: Int) -> Int {
  var scene = dawn([:berta, :anselm])
  scene.now = 10 * 60
  scene.begin(:berta, stage, remaining)
  make_gesture(edit scene, :anselm, :berta, :help)
  scene.walker(:berta).busy_until - scene.now
}

test "help takes twenty minutes, but never slows the sawing or excuses an errand" {
  expect minutes_once_helped(:waiting, 300) == 20
  expect minutes_once_helped(:creeping, 50) == 20
  expect minutes_once_helped(:forcing, 90) == 20 and minutes_once_helped(:forcing, 10) == 10
  expect minutes_once_helped(:facing, 0) == 20 and minutes_once_helped(:facing, 40) == 40
}

test "a good night comes before the other options, and only takes time if the sleeper is in the way" {
  var scene = dawn([:berta, :anselm])
  scene.now = 18 * 60
  for edit walker in scene.walkers { walker.place = :ridge }
  scene.kit.hand(:lantern, :porter(:berta))
  scene.begin(:berta, :camped(true), 0)
  scene.begin(:anselm, :ready, 0)
  expect gestures(scene, :anselm, :berta) == [:good_night, :borrow(:lantern), :abandon]

  is_in_the_way = each(false, true)
  if is_in_the_way { scene.begin(:anselm, :facing, 0) }
  carry_out(edit scene, :anselm, :toward(:berta, :good_night))
  expect scene.walker(:anselm).busy_until - scene.now == if is_in_the_way { 10 } else { 0 }
  expect not scene.has_say(:anselm, :berta)
}

test "an improviser wishes a sleeper good night, unless they've been selfish" {
  // Pocketing the lantern is selfish, and hanging the bell for it is kind.
  selfish = unattended(played([benighted_berta, anselm_by_lantern]))
  expect timetable(selfish, :anselm, :ridge)[0] == ("19:00", :toward(:berta, :go_around))

  kind = unattended(played([benighted_berta, "{late_anselm}, Hang the bell, Ridge"]))
  expect timetable(kind, :anselm, :ridge)[0] == ("19:30", :toward(:berta, :good_night))
}
