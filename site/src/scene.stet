// The whole mountain at one moment.
import ./choices { Gesture }
import ./equipment { Gear, Kit }
import ./mountain { Place, Trail }
import ./porters { Porter, porter_count }

pub type Stage =
  | untold
  | asleep
  | walking(Trail, since: Int)
  | halting
  | facing
  | creeping
  | using(Gear)
  | jammed
  | waiting
  | forcing
  | ready
  | camped(is_stuck: Bool)
  | home

// A porter's state. `place` is where they are, or where they're heading, and they act next at
// `busy_until`.
pub data Walker {
  stage: Stage,
  place: Place = :station,
  busy_until: Int,
  dents: Int = 0,
  arrived_at: Int = 0,
  // At this place, those with whom they've had their usual say, and those with whom they've had the
  // say that's for someone who's stuck. `Scene.has_say` explains the two.
  usual_say_spent: List<Porter> = [],
  stuck_say_spent: List<Porter> = [],
  // All that they've done to anyone at this place, so that no late gesture is made twice.
  gestures_made: List<(Porter, Gesture)> = [],
  helped_by: List<Porter> = [],
}

// The ferry's latest trip. It stays on the far shore unless it's sent back.
pub data Sailing { left_at: Int, back_at: Int? }

pub data Scene {
  now: Int = 0,
  walkers: [Walker; porter_count],
  kit: Kit,
  sailing: Sailing? = none,
  favors_done: List<Place> = [],
  handed_over: List<(Gear, Place)> = [],
}

// A porter whose climb hasn't been lived yet isn't on the mountain.
pub fn dawn(cast: [Porter]) -> Scene {
  claim result.is_dawn() and result.now == 0
  claim every porter: Porter { (result.walker(porter).stage == :asleep) == cast.has(porter) }

  var walkers = [Walker { stage: :untold, busy_until: 0 }; porter_count]
  for porter in cast {
    walkers[Int(porter)] = Walker { stage: :asleep, busy_until: porter.sets_out }
  }

  Scene { walkers, kit: Kit() }
}

pub spec fn Scene.is_dawn(self) -> Bool {
  @sailing is none
    and @favors_done.is_empty()
    and @handed_over.is_empty()
    and (every gear: Gear { @kit.lies_at(gear.home, gear) })
    and every porter: Porter {
      @walker(porter) == Walker { stage: :asleep, busy_until: porter.sets_out }
        or @walker(porter) == Walker { stage: :untold, busy_until: 0 }
    }
}

pub fn Scene.walker(self, porter: Porter) -> read Walker { @walkers[Int(porter)] }

pub fn Scene.is_at(self, porter: Porter, place: Place) -> Bool {
  walker = @walker(porter)
  walker.place == place and walker.stage is not (:untold | :asleep | :walking(_, _))
}

// The others who are at this porter's place.
pub fn Scene.company(self, porter: Porter) -> List<Porter> {
  Porter.all.filter(other => other != porter and @is_at(other, @walker(porter).place))
}

// A say is a turn to make a gesture. A porter has their usual say with each porter at a place, and
// a stuck say for as long as that one is stuck. The two offer different things, or the first one's
// recorded choice would answer the second too.
pub fn Scene.has_say(self, porter: Porter, other: Porter) -> Bool {
  walker = @walker(porter)
  if @walker(other).is_stuck() {
    not walker.stuck_say_spent.has(other)
  } else {
    not walker.usual_say_spent.has(other)
  }
}

// The clock hasn't gone past anyone's turn, or back before their arrival.
pub spec fn Scene.is_on_time(self) -> Bool {
  every porter: Porter {
    @walker(porter).arrived_at <= @now
      and (@now <= @walker(porter).busy_until or not @walker(porter).is_climbing())
  }
}

pub spec fn Scene.are_tools_in_hand(self) -> Bool {
  every porter: Porter {
    if @walker(porter).stage is :using(gear) { @kit.holds(porter, gear) }
  }
}

pub spec fn Scene.is_hut_the_end(self) -> Bool {
  every porter: Porter {
    if @is_at(porter, :hut) { @walker(porter).stage == :home }
  }
}

// What has to be true of a scene for the day to go on from it.
pub spec fn Scene.is_sound(self) -> Bool {
  @is_on_time() and @are_tools_in_hand() and @is_hut_the_end()
}

pub spec fn Scene.is_night(self) -> Bool {
  every porter: Porter { not @walker(porter).is_climbing() }
}

pub spec fn Scene.is_turn_of(self, porter: Porter) -> Bool {
  @is_on_time() and @walker(porter).is_climbing() and @walker(porter).busy_until == @now
}

pub fn Scene.is_ferry_in(self) -> Bool {
  sailing = @sailing else return true
  sailing.back_at is some(time) and time <= @now
}

pub fn Walker.is_stuck(self) -> Bool { @stage is :jammed | :waiting | :forcing | :camped(true) }

pub fn Walker.is_climbing(self) -> Bool { @stage is not (:untold | :camped(_) | :home) }

// The places that the porter may still have to find a way through.
pub fn Walker.places_ahead(self) -> List<Place> {
  Place.all.filter(place => @place.leads_to(place) or (place == @place and @stage == :facing))
}

// Sets a porter to something that takes this long.
pub fn Scene.begin(edit self, porter: Porter, stage: Stage, minutes: Int) {
  edit walker = @walkers[Int(porter)]
  walker.stage = stage
  walker.busy_until = @now + minutes
}

pub fn Scene.delay(edit self, porter: Porter, minutes: Int) {
  @walkers[Int(porter)].busy_until += minutes
}

pub fn Scene.dent(edit self, porter: Porter) { @walkers[Int(porter)].dents += 1 }
