import ./temperament { Conduct }

const at_bridge = Question { place: :footbridge, topic: :crossing }
const with_berta = Question { place: :gully, topic: :meeting(:berta) }
const roped = Decision { question: at_bridge, choice: :cross(:use_tool(:rope)) }
const without_rope: List<Choice> = [:cross(:creep), :cross(:rush)]

fn habits(choices: [Choice]) -> List<Decision> {
  choices.map(choice => Decision { question: Question { place: :hut, topic: :halt }, choice })
}

test "a trait is the average of just the choices that showed it" {
  record = habits([:cross(:rush), :halt(:rest), :cross(:stroll), :halt(:favor)])
  expect temperament(record) == Conduct { daring: 25, kindness: 100 }
  expect temperament([]) == Conduct {}
}

test "a recorded choice is repeated, even against the porter's nature" {
  crept = Decision { question: at_bridge, choice: :cross(:creep) }
  record = habits([:force, :force, :force]) + [crept]
  expect decide(record, at_bridge, without_rope) == :cross(:creep)
}

test "without the rope, a bold porter runs and a careful one creeps" {
  expect decide(habits([:halt(:press_on)]) + [roped], at_bridge, without_rope) == :cross(:rush)
  expect decide(habits([:halt(:rest)]) + [roped], at_bridge, without_rope) == :cross(:creep)
}

test "a tie goes to the first option" {
  expect decide([roped], at_bridge, without_rope) == :cross(:creep)
}

test "a meeting that was never lived is settled by temperament" {
  options: List<Choice> = [
    :toward(:berta, :help), :toward(:berta, :go_around), :toward(:berta, :climb_over),
  ]
  expect decide(habits([:ferry(true)]), with_berta, options) == options[0]
  expect decide(habits([:ferry(false)]), with_berta, options) == options[1]
  expect decide(habits([:ferry(false), :force]), with_berta, options) == options[2]
}
