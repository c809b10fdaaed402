import ./playing { lived, with_a_late_gesture }

test "a late gesture can be changed for any answer to the question that was due" {
  log = tell(lived(with_a_late_gesture), none).log
  late = log.filter(entry => entry.decision_of(:anselm)?.choice == :toward(:berta, :help))[..1]
  expect with_one_more([], late).map(plan => plan.changes[0].to) == [:cross(:creep), :cross(:rush)]
}
