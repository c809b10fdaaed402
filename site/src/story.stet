// The player's progress through the five climbs. This is all that the page saves.
import json { Json }
import ./carrying_on { play_out }
import ./choices { Choice, Decision }
import ./courses { course_of, decisions_in }
import ./day { Day, tell }
import ./log { Entry, choices_made }
import ./memory { Memory }
import ./mountain { Place }
import ./porters { Porter, porter_count }
import ./records { Records, record_of }
import ./retelling { carries_on, goes_back, is_carried_on }
import ./turning_down { left_to_repeat }

// `before` has the records as they stood when the player began this climb.
pub type Story {
  pub readonly records: Records = [],
  pub readonly player: Porter? = none,
  pub readonly before: Records = [],
}
  claim @records.size <= porter_count
  claim if @player is some(player) { Int(player) < @records.size }
  claim if @player is none { @records.size == 0 or @records.size == porter_count }

pub Story is Json

pub fn Story.new() -> Story { Story {} }

pub fn Story.day(self) -> Day { tell(@records, @player) }

// The day as it went before the player began this climb.
pub fn Story.last_telling(self) -> Day { tell(@before, none) }

pub fn Story.next_porter(self) -> Porter? { Porter.all.get(@records.size) }

pub fn Story.is_told(self) -> Bool { @player is none and @records.size == porter_count }

pub fn Story.is_reliving(self) -> Bool { @player is not none and @before.size == porter_count }

pub fn Story.can_undo(self) -> Bool {
  @player is some(player) and not @records[Int(player)].is_empty()
}

// Once a climb is over, this begins the next, or opens the guest book after the last.
pub fn Story.move_on(edit self) {
  claim every index, record in old @records { @records.get(index) == record }
  claim if (old self).day().prompt is none {
    @before == old @records
      and @player == Porter.all.get(old @records.size)
      and @records.size == min(old @records.size + 1, porter_count)
      and every record in @records[old @records.size..] { record.is_empty() }
  } else {
    self == old self
  }

  if @day().prompt is not none { return }

  next = @next_porter()
  @before = @records
  @player = next
  if next is not none { @records.push([]) }
}

// A choice that isn't on offer is ignored.
pub fn Story.choose(edit self, choice: Choice) {
  claim leaves_others_alone(old self, self)
  claim @player == old @player and @before == old @before
  claim if @player is some(player)
      and (old self).day().prompt is some(prompt)
      and prompt.options.has(choice) {
    record_of(@records, player)
      == record_of(old @records, player) + [Decision { place: prompt.place, choice }]
  } else {
    @records == old @records
  }

  player = @player else return
  prompt = @day().prompt else return
  if prompt.options.has(choice) {
    @records[Int(player)].push(Decision { place: prompt.place, choice })
  }
}

pub fn Story.undo(edit self) {
  claim leaves_others_alone(old self, self)
  claim @player == old @player and @before == old @before
  claim if @player is some(player) {
    earlier = record_of(old @records, player)
    record_of(@records, player) == earlier[..max(earlier.size - 1, 0)]
  }

  player = @player else return
  _ = @records[Int(player)].pop()
}

// From the guest book, the player can live one climb again while the other four repeat theirs.
pub fn Story.relive(edit self, porter: Porter) {
  claim leaves_others_alone(old self, self)

  // The old climb is put aside and not lost, so `keep_old_climb` can bring it back.
  claim if (old self).is_told() {
    @player == porter and record_of(@records, porter).is_empty() and @before == old @records
  } else {
    self == old self
  }

  if not @is_told() { return }

  @before = @records
  @player = porter
  @records[Int(porter)] = []
}

// Relives a climb from the porter's first choice at this place. What they did before that, as the
// book tells it, becomes the start of the new climb.
pub fn Story.go_back(edit self, porter: Porter, place: Place) {
  spec told = (old self).day().log
  spec first = first_choice_at(told, porter, place)
  claim if (old self).is_told() and first is some(moment) {
    @is_reliving_of(old self, porter)
      and record_of(@records, porter) == decisions_in(told[..moment], porter)
  } else {
    self == old self
  }

  // Nothing that happened before that moment changes, and there the player is asked.
  claim if (old self).is_told() and first is some(moment) and @day() returns day {
    course_of(day.log) == course_of(told[..moment])
      and day.scene == told[moment].scene
      and day.prompt is not none
  }

  if not @is_told() { return }

  log = @day().log
  moment = first_choice_at(log, porter, place) else return
  @relive(porter)
  @records[Int(porter)] = choices_made(log[..moment], porter)
  proof goes_back((old self).day(), old @records, @records, porter, moment)
}

pub fn first_choice_at(log: [Entry], porter: Porter, place: Place) -> Int? {
  log.find_where(entry => entry.decision_of(porter)?.place == place)
}

// Finishes a relived climb as an earlier porter would, going by the old climb's record, but without
// repeating the choices that the player has turned down.
pub fn Story.carry_on(edit self) {
  spec seen = (old self).day()
  claim leaves_others_alone(old self, self)
  claim @player == old @player and @before == old @before
  claim if not @is_reliving() or seen.prompt is none { self == old self }

  // The day goes on to its end from where it was, and the record has just the choices that were
  // made.
  claim if @player is some(player)
      and @is_reliving()
      and seen.prompt is not none
      and @day() returns day {
    is_carried_on(seen, day, player, record_of(@before, player))
      and record_of(@records, player) == decisions_in(day.log, player)
  }

  player = @player else return
  so_far = @day()
  if not @is_reliving() or so_far.prompt is none { return }

  old_climb = @before[Int(player)]
  memory = Memory { record: old_climb, to_repeat: left_to_repeat(old_climb, so_far.log, player) }
  rest = play_out(so_far.scene, @records, player, memory)
  @records[Int(player)] = choices_made(so_far.log, player) + choices_made(rest.deeds, player)
  proof carries_on(so_far, old @records, rest, memory, @records, player)
}

pub fn Story.keep_old_climb(edit self) {
  claim if (old self).is_reliving() {
    @is_told() and @records == old @before
  } else {
    self == old self
  }

  if not @is_reliving() { return }

  @records = @before
  @player = none
}

// Whatever happens to an earlier porter's day, the choices that the player gave them stay as they
// are.
spec fn leaves_others_alone(was: Story, now: Story) -> Bool {
  now.records.size == was.records.size and every porter: Porter {
    porter == now.player or now.records.get(Int(porter)) == was.records.get(Int(porter))
  }
}

// Only this porter's choices differ from the told story's, and `keep_old_climb` can bring that
// back.
pub spec fn Story.is_reliving_of(self, told: Story, porter: Porter) -> Bool {
  @is_reliving()
    and @player == porter
    and @before == told.records
    and leaves_others_alone(told, self)
}
