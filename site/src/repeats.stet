// A record is searched afresh for each question, and nothing marks a decision as used. That's only
// right because a decision that has been made never becomes possible again.
import ./choices { Choice }
import ./consequences { is_done }
import ./continuity { is_really_done, is_unbroken }
import ./log { Entry }
import ./mountain { Place }
import ./porters { Porter }
import ./possibilities { is_possible }
import ./progress { stages_left }
import ./scene { Scene }

// What the player chose once isn't done twice.
pub proof fn nothing_is_chosen_twice(log: [Entry], latest: Scene, first: Int, second: Int) {
  require is_unbroken(log, latest) and 0 <= first < second < log.size
  require log[first].porter == log[second].porter and log[first].place() == log[second].place()
  claim if log[first].deed is :chose(_, one) and log[second].deed is :chose(_, other) {
    one != other
  }

  if log[first].deed is :chose(_, choice) {
    is_spent_from_then_on(log, latest, first, choice, second)
    is_really_done(log, latest, second)
  }
}

// Nor is it ever possible again.
pub proof fn is_not_possible_again(log: [Entry], latest: Scene, first: Int, second: Int) {
  require is_unbroken(log, latest) and 0 <= first < second < log.size
  require log[first].porter == log[second].porter and log[first].place() == log[second].place()
  claim if log[first].deed is :chose(_, _) {
    not is_possible(log[second].scene, log[first].porter, log[first].deed)
  }

  if log[first].deed is :chose(_, choice) {
    is_spent_from_then_on(log, latest, first, choice, second)
  }
}

spec fn is_spent(scene: Scene, porter: Porter, place: Place, choice: Choice) -> Bool {
  walker = scene.walker(porter)
  if walker.place != place { return walker.place.meters > place.meters }

  if choice is :toward(other, gesture) and not walker.gestures_made.has((other, gesture)) {
    return false
  }

  match choice {
    :halt(_) | :cross(_) => stages_left(walker.stage) < stages_left(:facing)
    :wait_for_help | :force => stages_left(walker.stage) < stages_left(:jammed)
    :leave(gear) | :keep(gear) => stages_left(walker.stage) < stages_left(:using(gear))
    :walk(_) | :ferry(_) => false
    :toward(_, :borrow(gear)) => scene.handed_over.has((gear, place))
    :toward(other, :greet | :lend(_) | :block) => walker.usual_say_spent.has(other)
    :toward(other, :go_around | :climb_over | :abandon | :good_night) =>
      walker.stuck_say_spent.has(other)
    :toward(other, :help) => walker.usual_say_spent.has(other) and walker.stuck_say_spent.has(other)
  }
}

proof fn is_spent_from_then_on(
  log: [Entry],
  latest: Scene,
  first: Int,
  choice: Choice,
  index: Int,
) {
  require is_unbroken(log, latest) and 0 <= first < index < log.size
  require log[first].deed is :chose(_, chosen) and chosen == choice
  decreases index
  claim is_spent(log[index].scene, log[first].porter, log[first].place(), choice)

  is_really_done(log, latest, index - 1)
  if index - 1 > first { is_spent_from_then_on(log, latest, first, choice, index - 1) }
}
