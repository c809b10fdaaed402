import ./day { tell }
import ./playing { after_hasty_berta, hasty_berta, kind_berta, lived }

test "two porters tell of the same meeting in their own ways" {
  anselm = after_hasty_berta + [:toward(:berta, :borrow(:rope)), :toward(:berta, :climb_over)]
  day = tell(lived([hasty_berta, anselm]), none)
  hers = passages(day.log, day.records, :berta)[3]
  his = passages(day.log, day.records, :anselm)[3]

  expect (hers.place, time_text(hers.arrived_at)) == (:gully, "10:50")
  expect hers.lines.map(line => line.text) == [
    "I wedged the sofa between the walls.",
    "I set about forcing it, and something snapped off.",
    "At 11:30 in the Gully Anselm found me, pausing to admire the view.",
    "Anselm made off with my rope.",
    "Anselm walked over my sofa in nailed boots.",
  ]
  expect his.lines.map(line => line.text) == [
    "At 11:30 in the Gully I found Berta, stuck fast with the sofa.",
    "I borrowed the rope from Berta, who could spare it.",
    "I stepped lightly over Berta.",
    "I walked the clock straight through.",
  ]
  expect hers.lines[2].index == his.lines[0].index
}

test "a greeting is told only by the porter who heard it" {
  day = tell(lived([hasty_berta, after_hasty_berta]), :anselm)
  greeting =
    day.log.first_where(entry => entry.deed is :chose(_, :toward(:berta, :greet))) else never
  expect sentence(greeting, :berta) == "Anselm chimed."
  expect sentence(greeting, :anselm) is none
}

test "a fate says where the day ended" {
  expect fate(tell(lived([kind_berta]), none).scene.walker(:berta))
    == "spent the night in the Gully"
  expect fate(tell(lived([hasty_berta]), none).scene.walker(:berta))
    == "reached the hut at 16:30 with 1 dent"
}
