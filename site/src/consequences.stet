// What a deed has to do, said one piece and one porter at a time. effects.stet is proved against
// this, so nothing here may call it.
import ./choices { Choice }
import ./equipment { Gear, Holder }
import ./log { Deed }
import ./mountain { Place }
import ./porters { Porter }
import ./possibilities { is_possible }
import ./scene { Scene, Stage }

pub spec fn is_done(was: Scene, doer: Porter, deed: Deed, now: Scene) -> Bool {
  opaque
  walker = was.walker(doer)
  are_arrivals_timed(was, doer, deed, now)
    and are_says_counted(was, doer, deed, now)
    and are_gestures_noted(was, doer, deed, now)
    and are_favors_and_loans_noted(was, doer, deed, now)
    and match deed {
      :chose(_, choice) => is_carried_out(was, doer, choice, now)
      :arrived if walker.place == :hut => only_begins(was, doer, :home, now)
      :arrived if walker.place.is_obstacle => only_begins(was, doer, :facing, now)
      :arrived => only_begins(was, doer, :halting, now)
      :got_through => only_begins(was, doer, :ready, now)
      :camped => only_begins(was, doer, :camped(walker.is_stuck()), now)
      :met(_) => only_begins(was, doer, walker.stage, now)
    }
}

spec fn are_arrivals_timed(was: Scene, doer: Porter, deed: Deed, now: Scene) -> Bool {
  every porter: Porter {
    now.walker(porter).arrived_at
      == if porter == doer and deed == :arrived { was.now } else { was.walker(porter).arrived_at }
  }
}

// A gesture uses up a say, unless it's borrowing from someone who's stuck. Setting off renews them.
spec fn are_says_counted(was: Scene, doer: Porter, deed: Deed, now: Scene) -> Bool {
  every porter: Porter {
    (earlier, later) = (was.walker(porter), now.walker(porter))
    match deed {
      :chose(_, :walk(_) | :ferry(_)) if porter == doer =>
        later.usual_say_spent.is_empty() and later.stuck_say_spent.is_empty()
      :chose(_, :toward(other, gesture)) if porter == doer => {
        costs_no_say = gesture is :borrow(_) and was.walker(other).is_stuck()
        ends_stuck_say = gesture is :help | :go_around | :climb_over | :abandon | :good_night
        every anyone: Porter {
          later.usual_say_spent.has(anyone)
              == (earlier.usual_say_spent.has(anyone) or (anyone == other and not costs_no_say))
            and later.stuck_say_spent.has(anyone)
              == (earlier.stuck_say_spent.has(anyone) or (anyone == other and ends_stuck_say))
        }
      }
      else => later.usual_say_spent == earlier.usual_say_spent
        and later.stuck_say_spent == earlier.stuck_say_spent
    }
  }
}

spec fn are_gestures_noted(was: Scene, doer: Porter, deed: Deed, now: Scene) -> Bool {
  every porter: Porter {
    (earlier, later) = (was.walker(porter).gestures_made, now.walker(porter).gestures_made)
    match deed {
      :chose(_, :walk(_) | :ferry(_)) if porter == doer => later.is_empty()
      :chose(_, :toward(other, gesture)) if porter == doer => later == earlier + [(other, gesture)]
      else => later == earlier
    }
  }
}

spec fn are_favors_and_loans_noted(was: Scene, doer: Porter, deed: Deed, now: Scene) -> Bool {
  place = was.walker(doer).place
  favors: [Place] = if deed is :chose(_, :halt(:favor)) { [place] } else { [] }
  loans: [(Gear, Place)] = match deed {
    :chose(_, :toward(other, :lend(gear))) => [(gear, was.walker(other).place)]
    :chose(_, :toward(_, :borrow(gear))) => [(gear, place)]
    else => []
  }

  now.favors_done == was.favors_done + favors and now.handed_over == was.handed_over + loans
}

spec fn only_begins(was: Scene, doer: Porter, stage: Stage, now: Scene) -> Bool {
  now.kit == was.kit and every porter: Porter {
    now.walker(porter).stage == (if porter == doer { stage } else { was.walker(porter).stage })
      and now.walker(porter).place == was.walker(porter).place
      and now.walker(porter).dents == was.walker(porter).dents
  }
}

pub spec fn is_carried_out(was: Scene, doer: Porter, choice: Choice, now: Scene) -> Bool {
  (every gear: Gear {
    now.kit.holder(gear) == holder_after(was, doer, choice, gear)
  })
    and every porter: Porter {
      now.walker(porter).stage == stage_after(was, doer, choice, porter)
        and now.walker(porter).place == place_after(was, doer, choice, porter)
        and now.walker(porter).dents
          == was.walker(porter).dents + Int(is_dented(doer, choice, porter))
    }
}

spec fn holder_after(scene: Scene, doer: Porter, choice: Choice, gear: Gear) -> Holder {
  place = scene.walker(doer).place
  match choice {
    :halt(:pack(taken) | :pocket(taken)) if taken == gear => :porter(doer)
    :halt(:favor) if scene.kit.lies_at(place, gear) => :porter(doer)
    :cross(:use_tool(used)) if used == gear => :porter(doer)
    :leave(left) if left == gear => :place(place)
    :toward(other, :lend(lent)) if lent == gear => :porter(other)
    :toward(_, :borrow(borrowed)) if borrowed == gear => :porter(doer)
    else => scene.kit.holder(gear)
  }
}

spec fn stage_after(scene: Scene, doer: Porter, choice: Choice, porter: Porter) -> Stage {
  if choice == :toward(porter, :help) { return :ready }
  if porter != doer { return scene.walker(porter).stage }

  match choice {
    :halt(_) | :cross(:stroll | :rush) | :leave(_) | :keep(_) => :ready
    :walk(trail) => :walking(trail, since: scene.now)
    :ferry(_) => :walking(:ferry, since: scene.now)
    :cross(:use_tool(gear)) => :using(gear)
    :cross(:creep) => :creeping
    :cross(:attempt) => :jammed
    :wait_for_help => :waiting
    :force => :forcing
    :toward(_, _) => scene.walker(porter).stage
  }
}

spec fn place_after(scene: Scene, doer: Porter, choice: Choice, porter: Porter) -> Place {
  match choice {
    :walk(trail) if porter == doer => trail.to
    :ferry(_) if porter == doer => :dairy
    else => scene.walker(porter).place
  }
}

spec fn is_dented(doer: Porter, choice: Choice, porter: Porter) -> Bool {
  choice == :toward(porter, :climb_over) or (porter == doer and choice is :cross(:rush) | :force)
}

// Whatever the rules above say, a piece never flies across the mountain. It only changes holder
// where it is, and by the deed of the porter who gets it or gives it up.
pub proof fn changes_hands_in_person(was: Scene, doer: Porter, deed: Deed, now: Scene, gear: Gear) {
  spec from = was.kit.holder(gear)
  spec to = now.kit.holder(gear)

  require was.are_tools_in_hand() and is_possible(was, doer, deed)
  require is_done(was, doer, deed, now) and from != to

  claim from == :porter(doer) or to == :porter(doer)
  claim is_there(was, from, was.walker(doer).place) and is_there(now, to, was.walker(doer).place)
}

spec fn is_there(scene: Scene, holder: Holder, place: Place) -> Bool {
  match holder {
    :porter(porter) => scene.is_at(porter, place)
    :place(ground) => ground == place
  }
}
