// Grows one character's diary, a step at a time.

import ./agenda { agenda_for, next_appointment }
import ./character { Character, Problem }
import ./diary { Diary }
import ./hours { Day, minutes_per_day }
import ./situation { Situation, Step, first_step }
import ./town { PlaceId, Town }

pub type DayCount = Day where it >= 1

pub fn grow_diary(town: Town, character: Character, days: DayCount) -> Diary fails Problem {
  home = town.find(character.home) else fail Problem.unknown_place(character.home)
  agenda = agenda_for(town, character.commitments, days)
  end = days * minutes_per_day

  var step = first_step(town, home, next_appointment(agenda, 0))
  var diary = Diary.new(step.place, step.activity, step.until)
  while step.until < end {
    next = next_appointment(agenda, step.until)
    situation = Situation { town, here: step.place, now: step.until, next }
    step = situation.duty() else pass_time(situation, home)
    write_step(edit diary, situation, step)
  }

  diary.cut(end)
  diary
}

fn pass_time(situation: Situation, home: PlaceId) -> Step {
  pause = situation.pause(home)
  Step { ..pause, until: situation.leave_by(pause.place) }
}

fn write_step(edit diary: Diary, situation: Situation, step: Step) {
  if step.place != situation.here {
    diary.add(:trip(situation.here, step.place), situation.arrival_at(step.place))
  }

  diary.add(:stay(step.place, step.activity), step.until)
}
