import ./playing { ending, lived_in_a_crowd }
import ./story { story_of }
import ./warden_advice { advise }

test "he names just those whose delivery or dents would change" {
  set_time_limit(120s)
  advice = advise(story_of(lived_in_a_crowd(u64(each(0..24))))) else return
  changed = Porter.all.filter(porter => {
    (was_at, _, had) = ending(advice.today.day(), porter)
    (would_be_at, _, would_have) = ending(advice.better.day(), porter)
    (was_at == :hut) != (would_be_at == :hut) or had != would_have
  })

  expect differences(advice).map(text => Text(text.cut('\'').0))
    == changed.map(porter => Text(porter.title))
}

test "he owns up to making someone's day worse" {
  advice = advise(story_of(lived_in_a_crowd(22))) else never
  expect differences(advice) == [
    "Berta's sofa would be out on the mountain with 1 dent. Today it's out on the mountain, unharmed.",
    "Ilse's stove would be here without a dent. Today it's out on the mountain with 1 dent.",
  ]
}
