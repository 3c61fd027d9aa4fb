// What each of a character's choices promises, in terms of its diary so far. None of this is built.

import ./character { Character, Need }
import ./diary { Diary, Entry, Kind }
import ./repertoire { calls_for_exploring, count_distinct, is_roll_to_explore }
import ./rules { Outset }
import ./situation { Situation, Step }
import ./town { PlaceId }
import ./urge { Urge }

// A character's life so far. Before the outset, the diary may have been planned for other needs.
internal spec data Story {
  diary: Diary,
  outset: Outset,
  // How this character's needs stood at the outset.
  urges: List<Urge>,
  // The place of each outing before then.
  earlier_outings: List<PlaceId>,
}

internal spec fn Story.outings(self) -> [PlaceId] {
  @earlier_outings + @diary.outings_after(@outset.minute)
}

internal spec fn Story.is_met_by(self, entry: Entry, character: Character, need: Int) -> Bool {
  entry.end > @outset.minute and meets(character, entry.kind, need)
}

// Whether an outing is to a new place just when the roll says so, given the character's curiosity
// and the number of different places that it has had outings to.
internal spec fn follows_roll(
  character: Character,
  story: Story,
  situation: Situation,
  roll: u32,
  step: Step,
) -> Bool {
  :outing(index) = step.activity else return true
  need = character.needs.get(index) else return false
  known = story.outings()
  known.has(step.place) != calls_for_exploring(
    any place: PlaceId {
      situation.will_do(need, place, step.choice.soonest_start) and known.has(place)
    },
    any place: PlaceId {
      situation.will_do(need, place, step.choice.soonest_start) and not known.has(place)
    },
    is_roll_to_explore(character.curiosity, count_distinct(known), roll),
  )
}

// Whether a stay meets the need that has this position in the character's list.
internal spec fn meets(character: Character, kind: Kind, need: Int) -> Bool {
  match kind {
    :stay(_, :outing(chosen)) => chosen == need
    :stay(_, :commitment(kept)) => character.commitments.get(kept) is some(commitment)
      and character.needs.get(need) is some(each)
      and commitment.meets.has(each.purpose)
    else => false
  }
}

// Whether so many quarters of a need's interval have passed since `since`. For someone who is out,
// two thirds of that will do.
internal spec fn has_passed(
  quarters: Int,
  interval: Int,
  since: Int,
  now: Int,
  is_out: Bool,
) -> Bool {
  12 * (now - since) >= (if is_out { 2 } else { 3 }) * quarters * interval
}

// Whether a need has surely fallen due by this minute, whatever the random numbers were.
internal spec fn is_overdue(
  character: Character,
  story: Story,
  index: Int,
  minute: Int,
  is_out: Bool,
) -> Bool {
  need = character.needs.get(index) else return false
  urge = story.urges.get(index) else return false
  has_passed(5, need.interval, urge.met, minute, is_out) and every entry in story.diary.entries {
    if story.is_met_by(entry, character, index) {
      has_passed(5, need.interval, entry.end, minute, is_out)
    }
  }
}

// Whether someone who is `here` at this minute has an overdue need, and a place to meet it.
internal spec fn must_go_out(
  character: Character,
  story: Story,
  situation: Situation,
  here: PlaceId,
  minute: Int,
) -> Bool {
  any index, need in character.needs {
    is_overdue(character, story, index, minute, here != situation.home)
      and situation.has_place_for(need, here, minute)
  }
}

// Nobody chooses to pass the time when it must go out, or goes on doing so once it must. But a trip
// home is followed by 20 minutes there, and one to wait somewhere by a minute.
internal spec fn goes_out_when_due(
  character: Character,
  story: Story,
  situation: Situation,
  step: Step,
) -> Bool {
  if step.activity is not (:at_home | :waiting) { return true }
  arrival = situation.now + situation.spec_paced_minutes(situation.here, step.place)
  not must_go_out(character, story, situation, situation.here, situation.now)
    and every minute in arrival + least_stay(situation, step)..step.until {
      not must_go_out(character, story, situation, step.place, minute)
    }
}

// Nobody who is out gives up on an overdue need that it could leave for within its patience.
internal spec fn waits_when_it_can(
  character: Character,
  story: Story,
  situation: Situation,
  step: Step,
) -> Bool {
  if situation.here == situation.home or step.activity is not (:at_home | :waiting) { return true }
  every index, need in character.needs {
    not (is_overdue(character, story, index, situation.now, true)
      and situation.can_leave_soon_for(need))
  }
}

// Nobody chooses to wait, or goes on waiting, while there's time to go home. But a trip to wait is
// followed by a minute there.
internal spec fn waits_only_if_it_must(situation: Situation, step: Step) -> Bool {
  if step.activity is not :waiting { return true }
  not has_time_to_go_home(situation, situation.here, situation.now)
    and every minute in situation.stay_start(step) + 1..step.until {
      not has_time_to_go_home(situation, step.place, minute)
    }
}

// Whether someone who left `from` at this minute could have 20 minutes at home, and be on time.
spec fn has_time_to_go_home(situation: Situation, from: PlaceId, minute: Int) -> Bool {
  next = situation.next else return true
  rested = minute + situation.spec_paced_minutes(from, situation.home) + 20
  rested + situation.spec_paced_minutes(situation.home, next.place) <= next.start
}

// Nobody stays put before it has chosen an outing, unless it's out and could leave within its
// patience for a need that may be due. It chooses within its patience, and as soon as it must go
// out.
internal spec fn puts_off_choosing_rightly(
  character: Character,
  story: Story,
  situation: Situation,
  step: Step,
) -> Bool {
  chosen_at = step.choice.put_off_until else return true
  step.activity is :outing(_)
    and situation.here != situation.home
    and situation.now < chosen_at <= situation.now + min(step.delay, character.patience)
    and (any index, need in character.needs {
      may_be_due(character, story, situation, index) and situation.can_leave_soon_for(need)
    })
    and every minute in situation.now..chosen_at {
      not must_go_out(character, story, situation, situation.here, minute)
    }
}

// Nobody puts off leaving once it has chosen, unless its outing begins within its patience of the
// soonest that it could then have left for.
internal spec fn is_within_patience(needs: [Need], situation: Situation, step: Step) -> Bool {
  choosing = situation.on_choosing(step)
  if situation.now + step.delay == choosing.now { return true }
  :outing(index) = step.activity else return false
  need = needs.get(index) else return false
  choosing.is_worth_waiting(need, situation.stay_start(step), step.choice.soonest_start)
}

// Whether the stay that an outing's wait is measured from is one that the character could have left
// for, for a need that may be due, and there's none sooner for a need that's overdue.
internal spec fn knows_soonest_stay(
  character: Character,
  story: Story,
  situation: Situation,
  step: Step,
) -> Bool {
  if step.activity is not :outing(_) { return true }
  (any index, need in character.needs {
    may_be_due(character, story, situation, index)
      and situation.has_stay_at(need, step.choice.soonest_start)
  })
    and every index, need in character.needs {
      if is_overdue(character, story, index, situation.now, situation.here != situation.home) {
        situation.has_no_stay_before(need, step.choice.soonest_start)
      }
    }
}

// Nobody plans to be at home or to wait in the diary's last minute or after it, beyond the least
// that it has to.
internal spec fn is_reconsidered_by(end: Int, situation: Situation, step: Step) -> Bool {
  step.activity is not (:at_home | :waiting)
    or step.until < end
    or step.until <= situation.stay_start(step) + least_stay(situation, step)
}

spec fn least_stay(situation: Situation, step: Step) -> Int {
  if step.activity is :at_home and step.place != situation.here { 20 } else { 1 }
}

// Nobody goes out for a need that was met too lately to be due.
internal spec fn goes_out_no_sooner(
  character: Character,
  story: Story,
  situation: Situation,
  step: Step,
) -> Bool {
  :outing(index) = step.activity else return true
  may_be_due(character, story, situation, index)
}

internal spec fn may_be_due(
  character: Character,
  story: Story,
  situation: Situation,
  index: Int,
) -> Bool {
  need = character.needs.get(index) else return false
  urge = story.urges.get(index) else return false
  is_out = situation.here != situation.home
  has_passed(3, need.interval, urge.met, situation.now, is_out)
    and every entry in story.diary.entries {
      if story.is_met_by(entry, character, index) {
        has_passed(3, need.interval, entry.end, situation.now, is_out)
      }
    }
}
