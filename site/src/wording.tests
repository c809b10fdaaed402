import ./day { tell }
import ./playing { lived, perfect_day }
import ./scene { dawn }

test "the last porter isn't told to wait for someone whom the player has yet to be" {
  day = tell(lived(perfect_day[..4].list() + [perfect_day[4][..10].list()]), :odile)
  prompt = day.prompt else never
  expect prompt.topic == :jam
  expect advice(:wait_for_help, prompt, day.scene)
    == "Until dusk, if need be. One of the others may come by."
}

test "a wait only holds out hope of a later porter while there's one left to live" {
  cast = Porter.all[..=each(0..Porter.all.size)]
  prompt = Prompt { porter: cast[each(0..cast.size)], place: :gully, topic: :jam, options: [] }
  expect advice(:wait_for_help, prompt, dawn(cast)).contains("yet to be") == (cast.size < 5)
}

test "a halt warns of the night from 16:30, unless the lantern is already in hand" {
  var scene = dawn([:berta])
  scene.now = each(16 * 60 + 20, 16 * 60 + 30, 19 * 60)
  has_lantern = each(false, true)
  if has_lantern { scene.kit.hand(:lantern, :porter(:berta)) }

  prompt = Prompt { porter: :berta, place: :chapel, topic: :halt, options: [] }
  expect advice(:halt(each(Pause.press_on, Pause.rest)), prompt, scene).contains("spend the night")
    == (scene.now != 16 * 60 + 20 and not has_lantern)
}
