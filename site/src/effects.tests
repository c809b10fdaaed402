// consequences.stet says what a choice does, but not how long it takes.
import ./choices { Gesture }
import ./scene { dawn }

const ten_o_clock = 10 * 60

fn after(choice: Choice) -> Scene {
  var scene = dawn([:berta, :ilse])
  scene.now = ten_o_clock
  scene.begin(:berta, :ready, 0)
  carry_out(edit scene, :berta, choice)
  scene
}

fn minutes_busy(choice: Choice) -> Int { after(choice).walker(:berta).busy_until - ten_o_clock }

test minutes_busy {
  :halt(:pack(:rope))            => 10
  :halt(:pocket(:butter))        => 10
  :halt(:press_on)               => 10
  :halt(:favor)                  => 40
  :halt(:rest)                   => 40
  :walk(:to_gully)               => 80
  :ferry(false)                  => 20
  :ferry(true)                   => 40
  :cross(:stroll)                => 10
  :cross(:rush)                  => 10
  :cross(:use_tool(:rope))       => 20
  :cross(:creep)                 => 60
  :cross(:attempt)               => 0
  :wait_for_help                 => 390
  :force                         => 120
  :leave(:rope)                  => 0
  :keep(:rope)                   => 0
  :toward(:ilse, :help)          => 20
  :toward(:ilse, :block)         => 10
  :toward(:ilse, :go_around)     => 10
  :toward(:ilse, :climb_over)    => 0
  :toward(:ilse, :abandon)       => 0
  :toward(:ilse, :good_night)    => 0
  :toward(:ilse, :greet)         => 0
  :toward(:ilse, :lend(:rope))   => 0
  :toward(:ilse, :borrow(:rope)) => 0
}

test "a ferry that's sent back is in after just forty minutes, and one that's left never is" {
  expect not Scene { ..after(:ferry(true)), now: ten_o_clock + 39 }.is_ferry_in()
  expect Scene { ..after(:ferry(true)), now: ten_o_clock + 40 }.is_ferry_in()
  expect not Scene { ..after(:ferry(false)), now: dusk }.is_ferry_in()
}

test "only helping or blocking another porter changes their time" (
  gesture: Gesture,
  choice: Choice,
) {
  made = each(choice, Choice.toward(:ilse, gesture))
  expect (after(made).walker(:ilse).busy_until != Porter.ilse.sets_out)
    == (made is :toward(:ilse, :help | :block))
}
