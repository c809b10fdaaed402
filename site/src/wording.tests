import ./day { tell }
import ./playing { lived, perfect_day }

test "the last porter isn't told to wait for someone whom the player has yet to be" {
  day = tell(lived(perfect_day[..4].list() + [perfect_day[4][..10].list()]), :odile)
  prompt = day.prompt else never
  expect prompt.topic == :jam
  expect advice(:wait_for_help, prompt, day.scene)
    == "Until dusk, if need be. One of the others may come by."
}
