import ./choices { Decision }
import ./day { tell }
import ./playing { lived_in_a_crowd, played, unattended }
import ./stories { after_hasty_berta, anselm_by_lantern, benighted_berta, hasty_berta, kind_berta }

test "two porters tell of the same meeting in their own ways" {
  anselm = "{after_hasty_berta}, Borrow Berta's rope, Climb over Berta"
  day = unattended(played([hasty_berta, anselm]))
  hers = passages(day.log, day.records, :berta)[3]
  his = passages(day.log, day.records, :anselm)[3]

  expect (hers.place, time_text(hers.arrived_at)) == (:gully, "10:50")
  expect hers.lines.map(line => line.text) == [
    "I wedged the sofa between the walls.",
    "I set about forcing it, and something snapped off.",
    "At 11:30 in the Gully Anselm found me, pausing to admire the view.",
    "Anselm made off with my rope.",
    "Anselm walked over my sofa in nailed boots.",
  ]
  expect his.lines.map(line => line.text) == [
    "At 11:30 in the Gully I found Berta, stuck fast with the sofa.",
    "I borrowed the rope from Berta, who could spare it.",
    "I stepped lightly over Berta.",
    "I walked the clock straight through.",
  ]
  expect hers.lines[2].index == his.lines[0].index
}

test "a greeting is told only by the porter who heard it" {
  day = played([hasty_berta, after_hasty_berta]).day()
  greeting =
    day.log.first_where(entry => entry.deed is :chose(_, :toward(:berta, :greet))) else never
  expect sentence(greeting, :berta) == "Anselm chimed."
  expect sentence(greeting, :anselm) is none
}

test "a fate says where the day ended" {
  expect fate(unattended(played([kind_berta])).scene.walker(:berta))
    == "spent the night in the Gully"
  expect fate(unattended(played([hasty_berta])).scene.walker(:berta))
    == "reached the hut at 16:30 with 1 dent"
}

test "a bystander says who did what to whom" {
  expect as_a_bystander(:help, :ilse, :berta) == "Ilse helped Berta through."
  expect as_a_bystander(:lend(:rope), :ilse, :berta) == "Ilse lent Berta the rope."
  expect as_a_bystander(:borrow(:rope), :ilse, :berta) == "Ilse borrowed the rope from Berta."
  expect as_a_bystander(:block, :ilse, :berta) == "Ilse blocked Berta's way."
  expect as_a_bystander(:go_around, :ilse, :berta) == "Ilse edged around Berta."
  expect as_a_bystander(:climb_over, :ilse, :berta) == "Ilse climbed over Berta."
  expect as_a_bystander(:abandon, :ilse, :berta) == "Ilse left Berta stuck."
  expect as_a_bystander(:good_night, :ilse, :berta) == "Ilse wished Berta good night."
}

test "a line is marked as improvised just when it's the teller's own choice, and wasn't recorded" (
  seed: u64,
) {
  day = tell(lived_in_a_crowd(seed), none)
  for index, teller in Porter.all {
    for line in passages(day.log, day.records, teller).flat_map(passage => passage.lines) {
      entry = day.log[line.index]
      is_new = entry.deed is :chose(_, choice)
        and not day.records[index].has(Decision { place: entry.place(), choice })
      expect line.is_improvised == (entry.porter == teller and is_new)
    }
  }
}

test "both accounts tell of a good night" {
  day = unattended(played([benighted_berta, "{anselm_by_lantern}, Wish Berta good night"]))
  hers = passages(day.log, day.records, :berta).last() else never
  his = passages(day.log, day.records, :anselm).first_where(at => at.place == :ridge) else never
  expect hers.lines.last()?.text == "Anselm wished me good night, and woke me to do it."
  expect his.lines[1].text == "I wished Berta good night, there being nothing else to do."
  expect not his.lines[1].is_improvised
}
