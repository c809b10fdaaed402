import ./choices { Choice, Topic, topic_of }
import ./cues { cue_for }
import ./log { choices_made }
import ./options { options_for }
import ./playing {
  decisions, ending, improvised, lived_in_a_crowd, patchworks, played, timetable, unattended,
}
import ./stories { benighted_berta, hasty_berta, kind_berta, late_anselm, with_a_late_gesture }

test "the day waits for the player's first choice" {
  day = tell([[]], :berta)
  expect day.scene.now == 8 * 60
  expect day.prompt?.place == :station and day.prompt?.topic == :halt
}

test "alone on the mountain, a porter who waits for help is still stuck at dusk" {
  day = played([kind_berta]).day()
  expect day.prompt is none
  expect ending(day, :berta) == (:gully, "16:30", 0)
  expect day.scene.walker(:berta).is_stuck()
  expect day.scene.kit.held_by(:porter(:berta)) == [:rope, :butter]
}

test "an undisturbed porter repeats the whole climb" {
  day = unattended(played([hasty_berta]))
  expect ending(day, :berta) == (:hut, "16:30", 1)
  expect improvised(day, :berta) == []
}

test "when the ferry has gone, an earlier porter walks, and then takes up the old route" {
  day = unattended(played([kind_berta, "", "Take nothing, Take the ferry and leave it"]))
  expect improvised(day, :berta).first() == :walk(:to_footbridge)
  expect day.log.any(entry => {
    entry.porter == :berta and entry.deed == :chose(:route, :walk(:to_gully))
  })
}

test "a ferry that's sent back is away for forty minutes" {
  ilse = "Take nothing, Take the ferry and send it back"
  day = unattended(played([kind_berta, "Take nothing", ilse]))
  sailed = day.log.filter(entry => entry.deed is :chose(_, :ferry(_)))
  expect sailed.first()?.scene.now == 7 * 60 + 50
  for entry in day.log.filter(entry => entry.scene.now == 8 * 60 + 10) {
    expect not entry.scene.is_ferry_in()
  }

  expect day.log.any(entry => entry.scene.now == 8 * 60 + 30 and entry.scene.is_ferry_in())
}

test "when the rope has gone, a bold porter runs the bridge" {
  day = unattended(played([hasty_berta, "", "Take the rope, Take the ferry and leave it"]))
  expect improvised(day, :berta)[..2] == [:halt(:press_on), :cross(:rush)]
}

test "at dusk, only the porter with the lantern goes on" {
  // Either way, Berta reaches the Glacier at 16:40.
  to_the_chapel =
    "Sit for a while, Take the ferry and send it back, Press on, Larch Wood, Inch along, Chapel"
  lit = played(["{to_the_chapel}, Pocket the lantern, Glacier, Inch along"])
  unlit = played(["{to_the_chapel}, Press on, Glacier"])
  expect ending(unattended(lit), :berta) == (:hut, "18:30", 0)
  expect ending(unattended(unlit), :berta) == (:glacier, "16:40", 0)
}

test "16:30 is already too late to set off" {
  berta = "Take nothing, Take the ferry and leave it, Press on, Gully, Try it anyway, Force it, Chapel, Press on, Glacier, Inch along, Hut"
  expect ending(unattended(played([berta])), :berta) == (:hut, "17:10", 1)

  // That Berta left the Glacier at 16:20. This one is ready ten minutes later.
  var scene = dawn([:berta])
  scene.begin(:berta, :ready, 16 * 60 + 30)
  expect cue_for(scene, :berta) == :camp
}

test "the player's porter makes just the choices that were given, once each and in order" (
  seed: u64,
) {
  records = lived_in_a_crowd(seed)
  for index, player in Porter.all {
    expect decisions(tell(records[..=index].list(), player), player) == records[index]
  }
}

test "a recorded gesture that only becomes possible after the porter's say is still made" {
  day = played(with_a_late_gesture).day()

  // Berta is nearly across when he comes, and only needs a hand once he has held her up.
  expect timetable(day, :anselm, :footbridge)
    == [("9:40", :toward(:berta, :block)), ("9:50", :toward(:berta, :help))]
  expect improvised(day, :anselm).has(:toward(:berta, :block))
  expect not improvised(day, :anselm).has(:toward(:berta, :help))
  expect day.scene.now == 10 * 60
  expect day.prompt?.options == [:toward(:berta, :greet), :toward(:berta, :block)]
}

// The recorded choices that a porter who's getting on with their climb could make now. What they
// have made already is read from the log.
fn still_possible(log: [Entry], entry: Entry, topic: Topic, records: Records) -> List<Choice> {
  (scene, porter) = (entry.scene, entry.porter)
  topics = [topic] + scene.company(porter).map(other => Topic.meeting(other))
  possible = topics.flat_map(each => options_for(scene, porter, each))
  made = choices_made(log, porter)
  records[Int(porter)]
    .filter(recorded => recorded.place == entry.place() and possible.has(recorded.choice))
    .filter(recorded => not made.has(recorded))
    .map(recorded => recorded.choice)
}

test "nobody halts, crosses or sets off while an earlier recorded choice is possible" (seed: u64) {
  for records in patchworks(seed) {
    log = tell(records, none).log
    for index, entry in log {
      :chose(topic, choice) = entry.deed else continue
      :ask(due) = cue_for(entry.scene, entry.porter) else never
      expect topic == topic_of(choice)
      if due is :halt | :crossing | :route
          and still_possible(log[..index], entry, due, records).first() is some(earliest) {
        expect choice == earliest and not entry.is_improvised(records)
      } else {
        expect topic == due
      }
    }
  }
}

test "a porter who's held up until after dusk still pockets the lantern, and goes on" {
  berta = "Sit for a while, Footbridge, Inch along, Dairy, Sit for a while, Larch Wood, Inch along, Chapel, Pocket the lantern, Glacier, Inch along, Hut"
  anselm = "Block Berta's way, Take nothing, Take the ferry and send it back, Press on, Gully, Go straight through, Chapel, Press on, Ridge, Inch along, Hut"
  day = played([berta, anselm]).day()
  expect timetable(day, :berta, :chapel)
    == [("16:40", :halt(:pocket(:lantern))), ("16:50", :walk(:to_glacier))]
  expect ending(day, :berta) == (:hut, "20:40", 0)
}

test "once the lantern has gone, a porter who reaches the Chapel after dusk camps with no question" {
  berta = benighted_berta.replace("Chapel, Press on", "Chapel, Pocket the lantern")
  day = played([berta, late_anselm]).day()
  expect day.prompt is none and ending(day, :anselm) == (:chapel, "17:20", 1)
}

test "two who come to the lantern after dusk have their says, and camp once it's out of reach" {
  var scene = dawn([:berta, :anselm])
  scene.now = 18 * 60
  for porter in [Porter.berta, :anselm] {
    scene.walkers[Int(porter)].place = :chapel
    perform(edit scene, porter, :arrived)
  }

  expect cue_for(scene, :berta) == :ask(:meeting(:anselm))
  expect cue_for(scene, :anselm) == :ask(:meeting(:berta))
  perform(edit scene, :berta, :chose(:meeting(:anselm), :toward(:anselm, :greet)))
  perform(edit scene, :anselm, :chose(:meeting(:berta), :toward(:berta, :greet)))
  expect cue_for(scene, :berta) == :ask(:halt) and cue_for(scene, :anselm) == :ask(:halt)

  perform(edit scene, :berta, :chose(:halt, :halt(:pocket(:lantern))))
  expect cue_for(scene, :berta) == :ask(:route) and cue_for(scene, :anselm) == :camp
}

test "without the rope, Odile can't stroll over the Ridge" {
  odile = "Take nothing, Take the ferry and leave it, Pocket the butter, Gully, Use the butter, Keep the butter, Chapel, Press on, Ridge"
  day = played([kind_berta, "", "", "", odile]).day()
  expect day.prompt?.place == :ridge and day.prompt?.options == [:cross(:creep), :cross(:rush)]
}
