test conduct {
  :cross(:rush)                  => Conduct { daring: 100, kindness: 0 }
  :force                         => Conduct { daring: 100, kindness: 0 }
  :halt(:press_on)               => Conduct { daring: 50, kindness: 0 }
  :walk(:to_gully)               => Conduct { daring: 50, kindness: 0 }
  :walk(:to_ridge)               => Conduct { daring: 50, kindness: 0 }
  :walk(:to_larches)             => Conduct { daring: -50, kindness: 0 }
  :walk(:to_glacier)             => Conduct { daring: -50, kindness: 0 }
  :halt(:rest)                   => Conduct { daring: -50, kindness: 0 }
  :cross(:creep)                 => Conduct { daring: -100, kindness: 0 }
  :wait_for_help                 => Conduct { daring: -100, kindness: 0 }
  :halt(:favor)                  => Conduct { daring: 0, kindness: 100 }
  :toward(:ilse, :lend(:rope))   => Conduct { daring: 0, kindness: 100 }
  :toward(:ilse, :help)          => Conduct { daring: 0, kindness: 50 }
  :ferry(true)                   => Conduct { daring: 0, kindness: 50 }
  :leave(:rope)                  => Conduct { daring: 0, kindness: 50 }
  :ferry(false)                  => Conduct { daring: 0, kindness: -50 }
  :keep(:rope)                   => Conduct { daring: 0, kindness: -50 }
  :toward(:ilse, :borrow(:rope)) => Conduct { daring: 0, kindness: -50 }
  :toward(:ilse, :go_around)     => Conduct { daring: 0, kindness: -50 }
  :toward(:ilse, :abandon)       => Conduct { daring: 0, kindness: -50 }
  :toward(:ilse, :good_night)    => Conduct { daring: 0, kindness: 0 }
  :halt(:pocket(:butter))        => Conduct { daring: 0, kindness: -100 }
  :toward(:ilse, :block)         => Conduct { daring: 0, kindness: -100 }
  :toward(:ilse, :climb_over)    => Conduct { daring: 50, kindness: -100 }
}

test "both traits count alike toward a distance, as the sides of a right triangle do" {
  expect Conduct { daring: 20, kindness: -60 }.distance_to(:toward(:ilse, :climb_over)) == 50 * 50
  expect Conduct { daring: 100, kindness: 100 }.distance_to(:wait_for_help) == 50_000
}

test "opposite choices cancel out, and an average is rounded toward neutral" {
  (bold, careful) =
    (Decision { place: :gully, choice: :force }, Decision { place: :ridge, choice: :wait_for_help })
  expect temperament([bold, careful]) == Conduct {}
  expect temperament([bold, careful, bold]) == Conduct { daring: 33 }
  expect temperament([careful, bold, careful]) == Conduct { daring: -33 }
}
