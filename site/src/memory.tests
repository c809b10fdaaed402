import ./temperament { Conduct }

const roped = Decision { place: :footbridge, choice: :cross(:use_tool(:rope)) }
const without_rope: List<Choice> = [:cross(:creep), :cross(:rush)]

fn habits(choices: [Choice]) -> List<Decision> {
  choices.map(choice => Decision { place: :hut, choice })
}

// Nothing in the record has been turned down.
fn decide_by(record: [Decision], place: Place, options: [Choice]) -> Choice {
  decide(Memory.whole(record), place, options)
}

test "a trait is the average of just the choices that showed it" {
  record = habits([:cross(:rush), :halt(:rest), :cross(:stroll), :halt(:favor)])
  expect temperament(record) == Conduct { daring: 25, kindness: 100 }
  expect temperament([]) == Conduct {}
}

test "a recorded choice is repeated, even against the porter's nature" {
  crept = Decision { place: :footbridge, choice: :cross(:creep) }
  record = habits([:force, :force, :force]) + [crept]
  expect decide_by(record, :footbridge, without_rope) == :cross(:creep)
}

test "without the rope, a bold porter runs and a careful one creeps" {
  expect decide_by(habits([:halt(:press_on)]) + [roped], :footbridge, without_rope) == :cross(:rush)
  expect decide_by(habits([:halt(:rest)]) + [roped], :footbridge, without_rope) == :cross(:creep)
}

test "a choice is only repeated at the place where it was made" {
  record = habits([:cross(:creep), :force, :force])
  expect decide_by(record, :footbridge, without_rope) == :cross(:rush)
}

test "a tie goes to the first option" {
  expect decide_by([roped], :footbridge, without_rope) == :cross(:creep)
}

test "a meeting that was never lived is settled by temperament" {
  options: List<Choice> = [
    :toward(:berta, :help), :toward(:berta, :go_around), :toward(:berta, :climb_over),
  ]
  expect decide_by(habits([:ferry(true)]), :gully, options) == options[0]
  expect decide_by(habits([:ferry(false)]), :gully, options) == options[1]
  expect decide_by(habits([:ferry(false), :force]), :gully, options) == options[2]
}

test "of two recorded choices, the earlier is repeated first, however they're offered" {
  borrow: Choice = :toward(:berta, :borrow(:rope))
  help: Choice = :toward(:berta, :help)
  record = [borrow, help].map(choice => Decision { place: :gully, choice })
  expect decide_by(record, :gully, [help, borrow]) == borrow
  expect decide_by(record, :gully, [borrow, help]) == borrow
  expect decide_by(record, :gully, [help]) == help
}

test "a porter who's only a little kind frees a stuck one, and doesn't leave them to it" {
  record = habits([:ferry(true), :leave(:rope), :keep(:blanket)])
  expect temperament(record) == Conduct { kindness: 16 }
  expect decide_by(record, :gully, [:toward(:berta, :help), :toward(:berta, :abandon)])
    == :toward(:berta, :help)
}

test "a choice that's turned down isn't repeated, but counts toward temperament and can be improvised" {
  crept = Decision { place: :footbridge, choice: :cross(:creep) }
  rushed = Decision { place: :footbridge, choice: :cross(:rush) }
  bold = habits([:force, :force])
  expect decide(Memory { record: bold + [crept], to_repeat: bold }, :footbridge, without_rope)
    == :cross(:rush)
  expect decide(Memory { record: [rushed], to_repeat: [] }, :footbridge, without_rope)
    == :cross(:rush)
}
