// Grows one character's diary, a step at a time.

import random { Rng }
import ./agenda { agenda_for, next_appointment }
import ./character { Character, Need, Problem }
import ./diary { Diary }
import ./habits { Habits }
import ./hours { Day, minutes_per_day }
import ./situation { Situation, Step, first_step }
import ./town { Town }

pub type DayCount = Day where it >= 1

pub fn grow_diary(town: Town, character: Character, days: DayCount, take rng: Rng) -> Diary
    fails Problem {
  home = town.find(character.home) else fail Problem.unknown_place(character.home)
  refuse_unserved(town, character.needs)
  agenda = agenda_for(town, character.commitments, days)
  end = days * minutes_per_day

  var habits = Habits.new(character, rng)
  var step = first_step(town, home, next_appointment(agenda, 0))
  var diary = Diary.new(step.place, step.activity, step.until)
  while step.until < end {
    habits.record(character, step)
    next = next_appointment(agenda, step.until)
    situation = Situation { town, home, here: step.place, now: step.until, next }
    step = next_step(edit habits, character.needs, situation)
    write_step(edit diary, situation, step)
  }

  diary.cut(end)
  diary
}

// A misspelled purpose would otherwise be a need that's silently never met.
fn refuse_unserved(town: Town, needs: [Need]) {
  for need in needs {
    if town.serving(need.purpose).is_empty() { fail Problem.unserved_need(need.purpose) }
  }
}

// Commitments come first and needs second. Any other time passes until one of those calls.
fn next_step(edit habits: Habits, needs: [Need], situation: Situation) -> Step {
  if situation.duty() is some(duty) { return duty }
  if habits.choose_outing(needs, situation) is some(outing) { return outing }

  pause = situation.pause()
  paused = Situation { ..situation, here: pause.place, now: pause.until }
  Step { ..pause, until: min(habits.next_outing_time(needs, paused), paused.leave_by(pause.place)) }
}

fn write_step(edit diary: Diary, situation: Situation, step: Step) {
  if step.place != situation.here {
    diary.add(:trip(situation.here, step.place), situation.arrival_at(step.place))
  }

  diary.add(:stay(step.place, step.activity), step.until)
}
