import ./choices { Decision }
import ./playing { decisions, played, unattended }

// What Ilse's notebook gives as the reasons for Anselm's improvising in the Gully.
fn excuses_in_the_gully(day: Day) -> List<Text> {
  reports(day.log, day.records, :ilse)
    .filter(report => report.porter == :anselm and day.log[report.index].place() == :gully)
    .filter_map(report => report.excuse)
}

test "a choice that has just been repeated isn't said to be no longer possible" {
  berta = "Sit for a while, Take the ferry and send it back, Sit for a while, Gully, Try it anyway, Force it"
  anselm = "Block Berta's way, Take nothing, Footbridge, Inch along, Dairy, Block Berta's way, Catch the goat, Gully, Go straight through, Greet Berta"
  ilse = "Take the crampons, Footbridge, Try it anyway, Wait for help"

  // This time Anselm greets Berta before she gets stuck, and so has a second say.
  day = unattended(played([berta, anselm, ilse]))
  expect decisions(day, :anselm).has(Decision { place: :gully, choice: :toward(:berta, :greet) })
  expect excuses_in_the_gully(day) == ["Improvised."]
}

test "a choice that's repeated later isn't said to be no longer possible" {
  berta = "Take the crampons, Take the ferry and leave it, Catch the goat, Gully, Try it anyway, Force it, Chapel, Sit for a while, Glacier, Use the crampons, Leave the crampons"
  anselm = "Take the blanket, Footbridge, Take it at a run, Dairy, Press on, Gully, Climb over Berta, Go straight through, Chapel, Pocket the lantern, Glacier, Inch along"
  ilse = "Take the rope, Take the ferry and leave it, Catch the goat, Gully, Inch along, Lend Berta the rope, Block Anselm's way"

  // Ilse takes the ferry, so this time Anselm meets Berta before she's stuck.
  day = unattended(played([berta, anselm, ilse]))
  expect decisions(day, :anselm)
    .has(Decision { place: :gully, choice: :toward(:berta, :climb_over) })
  expect excuses_in_the_gully(day) == ["Improvised."]
}
