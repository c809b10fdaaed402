// The player's progress through the five climbs. This is all that the page saves.
import json { Json }
import ./choices { Choice, Decision }
import ./day { Day, Records, choices_made, play_out, record_of, tell }
import ./mountain { Place }
import ./porters { Porter, porter_count }

// `before` has the records as they stood when the player began this climb.
pub type Story {
  pub readonly records: Records = [],
  pub readonly player: Porter? = none,
  pub readonly before: Records = [],
}
  claim @records.size <= porter_count
  claim if @player is some(player) { Int(player) < @records.size }
  claim if @player is none { @records.size == 0 or @records.size == porter_count }

pub Story is Json

pub fn Story.new() -> Story { Story {} }

pub fn Story.day(self) -> Day { tell(@records, @player) }

// The day as it went before the player began this climb.
pub fn Story.last_telling(self) -> Day { tell(@before, none) }

pub fn Story.next_porter(self) -> Porter? { Porter.all.get(@records.size) }

pub fn Story.is_told(self) -> Bool { @player is none and @records.size == porter_count }

pub fn Story.is_reliving(self) -> Bool { @player is not none and @before.size == porter_count }

pub fn Story.can_undo(self) -> Bool {
  @player is some(player) and not @records[Int(player)].is_empty()
}

// Once a climb is over, this begins the next, or opens the guest book after the last.
pub fn Story.move_on(edit self) {
  claim every index, record in old @records { @records.get(index) == record }
  claim if (old self).day().prompt is none {
    @before == old @records
      and @player == Porter.all.get(old @records.size)
      and @records.size == min(old @records.size + 1, porter_count)
      and every record in @records[old @records.size..] { record.is_empty() }
  } else {
    self == old self
  }

  if @day().prompt is not none { return }

  next = @next_porter()
  @before = @records
  @player = next
  if next is not none { @records.push([]) }
}

// A choice that isn't on offer is ignored.
pub fn Story.choose(edit self, choice: Choice) {
  claim leaves_others_alone(old self, self)
  claim @player == old @player and @before == old @before
  claim if @player is some(player)
      and (old self).day().prompt is some(prompt)
      and prompt.options.has(choice) {
    record_of(@records, player)
      == record_of(old @records, player) + [Decision { place: prompt.place, choice }]
  } else {
    @records == old @records
  }

  player = @player else return
  prompt = @day().prompt else return
  if prompt.options.has(choice) {
    @records[Int(player)].push(Decision { place: prompt.place, choice })
  }
}

pub fn Story.undo(edit self) {
  claim leaves_others_alone(old self, self)
  claim @player == old @player and @before == old @before
  claim if @player is some(player) {
    earlier = record_of(old @records, player)
    record_of(@records, player) == earlier[..max(earlier.size - 1, 0)]
  }

  player = @player else return
  _ = @records[Int(player)].pop()
}

// From the guest book, the player can live one climb again while the other four repeat theirs.
pub fn Story.relive(edit self, porter: Porter) {
  claim leaves_others_alone(old self, self)

  // The old climb is put aside and not lost, so `keep_old_climb` can bring it back.
  claim if (old self).is_told() {
    @player == porter and record_of(@records, porter).is_empty() and @before == old @records
  } else {
    self == old self
  }

  if not @is_told() { return }

  @before = @records
  @player = porter
  @records[Int(porter)] = []
}

// Relives a climb from the porter's first choice at this place. What they did before that, as the
// book tells it, becomes the start of the new climb.
pub fn Story.go_back(edit self, porter: Porter, place: Place) {
  spec told = choices_made((old self).day().log, porter)
  claim if (old self).is_told() and any decision in told { decision.place == place } {
    kept = record_of(@records, porter)
    @is_reliving_of(old self, porter)
      and kept.is_prefix_of(told)
      and (every decision in kept { decision.place != place })
      and told.get(kept.size)?.place == place
  } else {
    self == old self
  }

  if not @is_told() { return }

  made = choices_made(@day().log, porter)
  first = made.find_where(decision => decision.place == place) else return
  @relive(porter)
  @records[Int(porter)] = made[..first]
}

// Finishes a relived climb as an earlier porter would, going by the old climb's record.
pub fn Story.carry_on(edit self) {
  claim leaves_others_alone(old self, self)
  claim @player == old @player and @before == old @before
  claim if @player is some(player) and @is_reliving() and (old self).day().prompt is not none {
    choices_made((old self).day().log, player).is_prefix_of(record_of(@records, player))
  } else {
    self == old self
  }

  player = @player else return
  day = @day()
  if not @is_reliving() or day.prompt is none { return }

  rest = play_out(day.scene, @before, followed: player)
  @records[Int(player)] = choices_made(day.log, player) + choices_made(rest.choices, player)
}

pub fn Story.keep_old_climb(edit self) {
  claim if (old self).is_reliving() {
    @is_told() and @records == old @before
  } else {
    self == old self
  }

  if not @is_reliving() { return }

  @records = @before
  @player = none
}

// Whatever happens to an earlier porter's day, the choices that the player gave them stay as they
// are.
spec fn leaves_others_alone(was: Story, now: Story) -> Bool {
  now.records.size == was.records.size and every porter: Porter {
    porter == now.player or now.records.get(Int(porter)) == was.records.get(Int(porter))
  }
}

// Only this porter's choices differ from the told story's, and `keep_old_climb` can bring that
// back.
pub spec fn Story.is_reliving_of(self, told: Story, porter: Porter) -> Bool {
  @is_reliving()
    and @player == porter
    and @before == told.records
    and leaves_others_alone(told, self)
}
