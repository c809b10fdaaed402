import ./day { tell }
import ./playing { lived, perfect_day }
import ./scene { dawn }

test "the last porter isn't told to wait for someone whom the player has yet to be" {
  day = tell(lived(perfect_day[..4].list() + [perfect_day[4][..10].list()]), :odile)
  prompt = day.prompt else never
  expect prompt.topic == :jam
  expect advice(:wait_for_help, prompt, day.scene)
    == "Until dusk, if need be. One of the others may come by."
}

test "a wait only holds out hope of a later porter while there's one left to live" {
  cast = Porter.all[..=each(0..Porter.all.size)]
  prompt = Prompt { porter: cast[each(0..cast.size)], place: :gully, topic: :jam, options: [] }
  expect advice(:wait_for_help, prompt, dawn(cast)).contains("yet to be") == (cast.size < 5)
}
