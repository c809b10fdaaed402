// Why the day comes out the same when a porter's record is replaced by the choices that they made.
// Going back and carrying on both rest on this.
import ./carrying_on { Remainder, play_out }
import ./choices { Choice, Decision, Topic }
import ./continuity { follows, has_to_ask, is_due, is_unbroken, scene_before }
import ./courses {
  are_alike, course_is_unbroken, course_of, decisions_in, is_cast, is_in_turn, joins_up,
}
import ./cues { cue_for, next_porter }
import ./day { Day, tell }
import ./log { Entry }
import ./memory { Memory, can_repeat }
import ./mountain { Place }
import ./options { on_offer }
import ./porters { Porter }
import ./possibilities { is_possible }
import ./records { Records, record_of }
import ./repeats { is_not_possible_again }
import ./scene { Scene }
import ./story { Story, first_choice_at }
import ./turning_down { nothing_is_turned_down, left_to_repeat }
import ./turns { is_faithful, keeps_to }

// Going back and carrying on at once gives the same day again. Nothing calls this, since its claim
// is the point.
pub fn comes_out_the_same(told: Story, porter: Porter, place: Place) -> ProofOnly<Bool> {
  require told.is_told()
  claim result

  today = told.day()
  var story = copy told
  story.go_back(porter, place)
  seen = story.day()
  story.carry_on()
  again = story.day()
  proof if first_choice_at(today.log, porter, place) is some(moment) {
    tells(today, told.records, none)
    tells(again, story.records, porter)
    prove course_of(seen.log).is_prefix_of(course_of(today.log))
    prove every entry in course_of(seen.log) { is_faithful(entry, told.records) }
    nothing_is_turned_down(record_of(told.records, porter), seen.log, porter)
    prove every entry in course_of(again.log) { is_faithful(entry, told.records) }
    are_one_day(course_of(today.log), today.scene, course_of(again.log), again.scene, told.records)
  }

  proof_only(course_of(again.log) == course_of(today.log) and are_alike(again.scene, today.scene))
}

// So does carrying on later, if each answer so far is the one that it would have given.
pub fn comes_out_as_before(relived: Story, told: Story, porter: Porter) -> ProofOnly<Bool> {
  proved require told.is_told() and relived.is_reliving_of(told, porter)
  claim if every entry in relived.day().log {
    entry.porter != porter or is_faithful(entry, told.records)
  } {
    result
  }

  today = told.day()
  seen = relived.day()
  var story = copy relived
  story.carry_on()
  again = story.day()
  proof if every entry in seen.log { entry.porter != porter or is_faithful(entry, told.records) } {
    tells(today, told.records, none)
    tells(seen, relived.records, porter)
    tells(again, story.records, porter)
    nothing_is_turned_down(record_of(told.records, porter), seen.log, porter)
    prove every entry in course_of(seen.log) { is_faithful(entry, told.records) }
    if seen.prompt is none {
      prove again == seen
    } else {
      prove is_carried_on(seen, again, porter, record_of(story.before, porter))
    }

    are_one_day(course_of(today.log), today.scene, course_of(again.log), again.scene, told.records)
  }

  proof_only(course_of(again.log) == course_of(today.log) and are_alike(again.scene, today.scene))
}

pub proof fn goes_back(today: Day, told: Records, records: Records, player: Porter, moment: Int) {
  spec past = today.log[..moment]

  require today == tell(told, none) and differ_only_in(told, records, player)
  require 0 <= moment < today.log.size and today.log[moment].decision_of(player) is not none
  require record_of(records, player) == decisions_in(past, player)

  claim if tell(records, player) returns day {
    course_of(day.log) == course_of(past)
      and day.scene == today.log[moment].scene
      and day.prompt is not none
  }

  if tell(records, player) returns day {
    course = course_of(today.log)
    count = course_of(past).size
    tells(today, told, none)
    prove today.log == past + [today.log[moment]] + today.log[moment + 1..]
    meetings_are_no_choices(past, player)
    is_retold(course, today.scene, count, day, records, player)
  }
}

// `day` keeps all that was seen, and goes on until night with the player keeping to what
// hasn't been turned down of the old climb.
pub spec fn is_carried_on(seen: Day, day: Day, player: Porter, old_climb: [Decision]) -> Bool {
  (past, course) = (course_of(seen.log), course_of(day.log))
  memory = Memory { record: old_climb, to_repeat: left_to_repeat(old_climb, seen.log, player) }
  day.prompt is none
    and past.is_prefix_of(course)
    and every entry in course[past.size..] { entry.porter != player or keeps_to(entry, memory) }
}

pub proof fn carries_on(
  seen: Day,
  begun: Records,
  rest: Remainder,
  memory: Memory,
  records: Records,
  player: Porter,
) {
  require seen == tell(begun, player)
    and seen.scene.is_sound()
    and rest == play_out(seen.scene, begun, player, memory)
  require differ_only_in(begun, records, player)
  require memory.to_repeat == left_to_repeat(memory.record, seen.log, player)
  require record_of(records, player)
    == decisions_in(seen.log, player) + decisions_in(rest.deeds, player)
  claim if tell(records, player) returns day {
    is_carried_on(seen, day, player, memory.record)
      and record_of(records, player) == decisions_in(day.log, player)
  }

  if tell(records, player) returns day {
    course = course_of(seen.log) + rest.deeds
    tells(seen, begun, player)
    tells(day, records, player)
    joins_up(course_of(seen.log), seen.scene, rest.deeds, rest.night)
    meetings_are_no_choices(seen.log, player)
    is_retold(course, rest.night, course.size, day, records, player)
  }
}

spec fn differ_only_in(one: Records, other: Records, player: Porter) -> Bool {
  one.size == other.size and every porter: Porter {
    porter == player or record_of(one, porter) == record_of(other, porter)
  }
}

proof fn meetings_are_no_choices(log: [Entry], porter: Porter) {
  claim decisions_in(course_of(log), porter) == decisions_in(log, porter)
}

// If everyone keeps to the same records until night, there's just one course that the day can take.
proof fn are_one_day(
  ours: [Entry],
  our_end: Scene,
  theirs: [Entry],
  their_end: Scene,
  records: Records,
) {
  require is_a_course(ours, our_end, records) and is_a_course(theirs, their_end, records)
  require our_end.is_night() and their_end.is_night()
  require every entry in ours + theirs { is_faithful(entry, records) }
  claim ours == theirs and are_alike(our_end, their_end)

  count = min(ours.size, theirs.size)
  agree_so_far(ours, our_end, theirs, their_end, records, count)
  reach_the_same_scene(ours, our_end, theirs, their_end, records, count)
}

proof fn agree_so_far(
  ours: [Entry],
  our_end: Scene,
  theirs: [Entry],
  their_end: Scene,
  records: Records,
  count: Int,
) {
  require is_a_course(ours, our_end, records) and is_a_course(theirs, their_end, records)
  require every entry in ours + theirs { is_faithful(entry, records) }
  require 0 <= count <= min(ours.size, theirs.size)
  decreases count
  claim ours[..count] == theirs[..count]

  if count > 0 {
    agree_so_far(ours, our_end, theirs, their_end, records, count - 1)
    reach_the_same_scene(ours, our_end, theirs, their_end, records, count - 1)
    are_the_same_deed(ours[count - 1], theirs[count - 1], records)
  }
}

// These deeds could be the start of a day with this cast, whatever its porters have in mind.
pub spec fn is_a_course(deeds: [Entry], latest: Scene, records: Records) -> Bool {
  is_unbroken(deeds, latest)
    and is_cast(scene_before(deeds, 0, latest), records)
    and every entry in deeds { is_in_turn(entry) }
}

// All that's needed of what `tell` claims.
pub spec fn is_a_telling(day: Day, records: Records, player: Porter?) -> Bool {
  course = course_of(day.log)
  is_a_course(course, day.scene, records)
    and (every entry in course { is_faithful(entry, records) })
    and (every entry in course { entry.porter != player or not entry.is_improvised(records) })
    and if day.prompt is some(prompt) {
      prompt.porter == player
        and next_porter(day.scene) == player
        and has_to_ask(day.scene, record_of(records, prompt.porter), prompt)
    } else {
      day.scene.is_night()
    }
}

pub proof fn tells(day: Day, records: Records, player: Porter?) {
  require day == tell(records, player)
  claim is_a_telling(day, records, player)

  course_is_unbroken(day.log, day.scene, day.log.size)
}

// With the first `count` of these deeds as the player's record, the day goes just as they did, and
// stops where they stop: at the player's next choice, or at night.
pub proof fn is_retold(
  deeds: [Entry],
  latest: Scene,
  count: Int,
  day: Day,
  records: Records,
  player: Porter,
) {
  spec course = course_of(day.log)

  require is_a_course(deeds, latest, records) and is_a_telling(day, records, player)
  require 0 <= count <= deeds.size
    and record_of(records, player) == decisions_in(deeds[..count], player)
  require every entry in deeds { entry.porter == player or is_faithful(entry, records) }
  require if count < deeds.size {
    deeds[count].decision_of(player) is not none
  } else {
    latest.is_night()
  }

  claim course == deeds[..count]
  claim if count < deeds.size {
    day.prompt is not none and day.scene == deeds[count].scene
  } else {
    day.prompt is none and are_alike(day.scene, latest)
  }

  is_retold_so_far(deeds, latest, count, day, records, player, count)
  reach_the_same_scene(deeds, latest, course, day.scene, records, count)
  if count < deeds.size {
    has_no_answer(deeds, latest, count, record_of(records, player), player)
    if count < course.size {
      have_the_same_turn(deeds[count], course[count])
      prove course[count].is_improvised(records)
    }
  }
}

proof fn is_retold_so_far(
  deeds: [Entry],
  latest: Scene,
  count: Int,
  day: Day,
  records: Records,
  player: Porter,
  done: Int,
) {
  spec course = course_of(day.log)

  require is_a_course(deeds, latest, records) and is_a_telling(day, records, player)
  require 0 <= done <= count <= deeds.size
    and record_of(records, player) == decisions_in(deeds[..count], player)
  require every entry in deeds { entry.porter == player or is_faithful(entry, records) }
  decreases done

  claim done <= course.size and course[..done] == deeds[..done]

  if done > 0 {
    last = deeds[done - 1]
    is_retold_so_far(deeds, latest, count, day, records, player, done - 1)
    reach_the_same_scene(deeds, latest, course, day.scene, records, done - 1)
    prove is_in_turn(last)
    if last.decision_of(player) is not none {
      is_repeated(deeds, latest, count, records, player, done - 1)
    }

    prove done <= course.size
    have_the_same_turn(last, course[done - 1])
    prove is_faithful(course[done - 1], records)
    prove is_faithful(last, records)
    are_the_same_deed(last, course[done - 1], records)
  }
}

// Two courses that have had the same deeds have come to the same scene.
proof fn reach_the_same_scene(
  ours: [Entry],
  our_end: Scene,
  theirs: [Entry],
  their_end: Scene,
  records: Records,
  count: Int,
) {
  require is_a_course(ours, our_end, records) and is_a_course(theirs, their_end, records)
  require 0 <= count <= min(ours.size, theirs.size) and ours[..count] == theirs[..count]
  claim are_alike(scene_before(ours, count, our_end), scene_before(theirs, count, their_end))

  if count > 0 {
    prove follows(ours[count - 1], scene_before(ours, count, our_end))
    prove follows(ours[count - 1], scene_before(theirs, count, their_end))
  } else {
    are_the_same_dawn(scene_before(ours, 0, our_end), scene_before(theirs, 0, their_end), records)
  }
}

proof fn are_the_same_dawn(one: Scene, other: Scene, records: Records) {
  require one.is_dawn() and other.is_dawn() and is_cast(one, records) and is_cast(other, records)
  claim are_alike(one, other)
}

proof fn have_the_same_turn(one: Entry, other: Entry) {
  require is_in_turn(one) and is_in_turn(other) and are_alike(one.scene, other.scene)
  claim one.scene == other.scene and one.porter == other.porter
  claim one == other or (one.deed is :chose(_, _) and other.deed is :chose(_, _))
}

// The rule for an earlier porter leaves them just one thing to do.
proof fn are_the_same_deed(one: Entry, other: Entry, records: Records) {
  require is_in_turn(one) and is_in_turn(other) and are_alike(one.scene, other.scene)
  require is_faithful(one, records) and is_faithful(other, records)
  claim one == other
}

// None of the choices that a porter has made so far is on offer at their next one.
proof fn has_no_answer(
  deeds: [Entry],
  latest: Scene,
  index: Int,
  record: [Decision],
  player: Porter,
) {
  spec entry = deeds[index]

  require is_unbroken(deeds, latest) and 0 <= index < deeds.size
  require is_in_turn(entry) and entry.decision_of(player) is not none

  claim if cue_for(entry.scene, player) is :ask(topic) {
    not can_repeat(
      decisions_in(deeds[..index], player),
      entry.place(),
      on_offer(entry.scene, player, topic, record),
    )
  }

  if cue_for(entry.scene, player) is :ask(topic) {
    options = on_offer(entry.scene, player, topic, record)
    prove every earlier in 0..index {
      if deeds[earlier].decision_of(player) is some(made) and made.place == entry.place() {
        not options.has(made.choice)
      }
    } by {
      is_not_possible_again(deeds, latest, earlier, index)
    }
  }
}

// So the one that they made next is the earliest on offer, and is what an earlier porter would do.
proof fn is_repeated(
  deeds: [Entry],
  latest: Scene,
  count: Int,
  records: Records,
  player: Porter,
  index: Int,
) {
  spec entry = deeds[index]
  spec record = record_of(records, player)

  require is_unbroken(deeds, latest) and 0 <= index < count <= deeds.size
  require is_in_turn(entry) and entry.decision_of(player) is not none
  require record == decisions_in(deeds[..count], player)

  claim if cue_for(entry.scene, player) is :ask(topic)
      and on_offer(entry.scene, player, topic, record) returns options {
    can_repeat(record, entry.place(), options) and is_faithful(entry, records)
  }

  has_no_answer(deeds, latest, index, record, player)
  earlier = decisions_in(deeds[..index], player)
  prove deeds[..count] == deeds[..index] + [entry] + deeds[index + 1..count]
  prove earlier.size < record.size
    and record[..earlier.size] == earlier
    and record[earlier.size] == entry.decision_of(player)
  if cue_for(entry.scene, player) is :ask(topic)
      and entry.deed is :chose(_, choice)
      and on_offer(entry.scene, player, topic, record) returns options {
    prove record.has(Decision { place: entry.place(), choice })
    prove options.has(choice)
  }
}
