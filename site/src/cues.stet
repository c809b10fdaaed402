// Whose turn it is, and for what.
import ./choices { Topic }
import ./clock { dusk }
import ./porters { Porter }
import ./possibilities { can_be_asked, gets_on_with_climb }
import ./scene { Scene }

pub type Cue = arrive | get_through | camp | ask(Topic)

pub fn next_porter(scene: Scene) -> Porter? {
  claim if result is some(next) { scene.walker(next).is_climbing() }
  claim every porter: Porter {
    if scene.walker(porter).is_climbing() {
      result is some(next) and scene.walker(next).busy_until <= scene.walker(porter).busy_until
    }
  }

  Porter.all
    .filter(porter => scene.walker(porter).is_climbing())
    .min_by(porter => turn_order(scene, porter))
}

// At a meeting the newcomer speaks first. Otherwise it's first come, first served.
fn turn_order(scene: Scene, porter: Porter) -> (Int, Int, Int) {
  walker = scene.walker(porter)
  cue = cue_for(scene, porter)
  seniority = if cue is :ask(:meeting(_)) { -walker.arrived_at } else { walker.arrived_at }
  (walker.busy_until, rank(cue), seniority)
}

// Within a minute, everyone arrives before anyone speaks, and speaks before anyone leaves. So two
// porters who are at a place in the same minute always meet.
table rank(cue: Cue) -> Int {
  :arrive or :get_through or :camp => 0
  :ask(:jam) or :ask(:packing(_))  => 1
  :ask(:meeting(_))                => 2
  :ask(_)                          => 3
}

pub fn cue_for(scene: Scene, porter: Porter) -> Cue {
  claim if scene.walker(porter).is_climbing() and result is :ask(topic) {
    can_be_asked(scene, porter, topic)
  }

  // A climb is only cut short by the dark, or by a wait for help that runs out. A halt at which the
  // lantern can be picked up is as by daylight.
  spec stage = scene.walker(porter).stage
  spec is_dark = scene.walker(porter).busy_until >= 16 * 60 + 30
    and not scene.kit.holds(porter, :lantern)
    and not (stage == :halting and scene.kit.lies_at(scene.walker(porter).place, :lantern))
  claim if scene.walker(porter).is_climbing() {
    (result == :camp) == (stage == :waiting or (is_dark and stage is :halting | :facing | :ready))
  }

  // Nobody is left in the dark beside a lantern that they've had no chance to pick up.
  claim if can_be_asked(scene, porter, :halt) and result is not :ask(_) {
    not scene.kit.lies_at(scene.walker(porter).place, :lantern)
  }

  // Nobody gets on with their climb while they still have a say with someone.
  claim if result is :ask(topic) and gets_on_with_climb(topic) {
    every other: Porter { not can_be_asked(scene, porter, :meeting(other)) }
  }

  match scene.walker(porter).stage {
    :asleep | :walking(_, _) => :arrive
    :creeping | :forcing => :get_through
    :using(gear) => :ask(:packing(gear))
    :jammed => :ask(:jam)
    :waiting => :camp
    else => if is_benighted(scene, porter) { :camp } else { :ask(next_topic(scene, porter)) }
  }
}

// Whether it will be too dark to go on when the porter has finished what they're doing.
pub fn is_benighted(scene: Scene, porter: Porter) -> Bool {
  walker = scene.walker(porter)
  has_light = scene.kit.holds(porter, :lantern)
    or (walker.stage == :halting and scene.kit.lies_at(walker.place, :lantern))
  walker.busy_until >= dusk and not has_light
}

fn next_topic(scene: Scene, porter: Porter) -> Topic {
  for other in scene.company(porter) {
    if scene.has_say(porter, other) { return :meeting(other) }
  }

  match scene.walker(porter).stage {
    :halting => :halt
    :facing => :crossing
    else => :route
  }
}
