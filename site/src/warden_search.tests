import ./playing { played }
import ./stories { with_a_late_gesture }

test "a late gesture can be changed for any answer to the question that was due" {
  records = played(with_a_late_gesture).records
  log = tell(records, none).log
  late = log.filter(entry => entry.decision_of(:anselm)?.choice == :toward(:berta, :help))[..1]
  expect with_one_more([], record_of(records, :anselm), late).map(plan => plan.changes[0].to)
    == [:cross(:creep), :cross(:rush)]
}
