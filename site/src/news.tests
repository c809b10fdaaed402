import ./choices { Choice, Decision }
import ./day { tell }
import ./playing { decisions, lived }

// What Ilse's notebook gives as the reasons for Anselm's improvising in the Gully.
fn excuses_in_the_gully(day: Day) -> List<Text> {
  reports(day.log, day.records, :ilse)
    .filter(report => report.porter == :anselm and day.log[report.index].place() == :gully)
    .filter_map(report => report.excuse)
}

test "a choice that has just been repeated isn't said to be no longer possible" {
  berta: List<Choice> = [
    :halt(:rest), :ferry(true), :halt(:rest), :walk(:to_gully), :cross(:attempt), :force,
  ]
  anselm: List<Choice> = [
    :toward(:berta, :block), :halt(:press_on), :walk(:to_footbridge), :cross(:creep),
    :walk(:from_footbridge), :toward(:berta, :block), :halt(:favor), :walk(:to_gully),
    :cross(:stroll), :toward(:berta, :greet),
  ]
  ilse: List<Choice> = [
    :halt(:pack(:crampons)), :walk(:to_footbridge), :cross(:attempt), :wait_for_help,
  ]

  // This time Anselm greets Berta before she gets stuck, and so has a second say.
  day = tell(lived([berta, anselm, ilse]), none)
  expect decisions(day, :anselm).has(Decision { place: :gully, choice: :toward(:berta, :greet) })
  expect excuses_in_the_gully(day) == ["Improvised."]
}

test "a choice that's repeated later isn't said to be no longer possible" {
  berta: List<Choice> = [
    :halt(:pack(:crampons)), :ferry(false), :halt(:favor), :walk(:to_gully), :cross(:attempt),
    :force, :walk(:from_gully), :halt(:rest), :walk(:to_glacier), :cross(:use_tool(:crampons)),
    :leave(:crampons),
  ]
  anselm: List<Choice> = [
    :halt(:pack(:blanket)), :walk(:to_footbridge), :cross(:rush), :walk(:from_footbridge),
    :halt(:press_on), :walk(:to_gully), :toward(:berta, :climb_over), :cross(:stroll),
    :walk(:from_gully), :halt(:pocket(:lantern)), :walk(:to_glacier), :cross(:creep),
  ]
  ilse: List<Choice> = [
    :halt(:pack(:rope)), :ferry(false), :halt(:favor), :walk(:to_gully), :cross(:creep),
    :toward(:berta, :lend(:rope)), :toward(:anselm, :block),
  ]

  // Ilse takes the ferry, so this time Anselm meets Berta before she's stuck.
  day = tell(lived([berta, anselm, ilse]), none)
  expect decisions(day, :anselm)
    .has(Decision { place: :gully, choice: :toward(:berta, :climb_over) })
  expect excuses_in_the_gully(day) == ["Improvised."]
}
