// What one character has to go by, for the days of one call.

import ./agenda {
  Appointment, agenda_for, can_be_kept, in_order, is_complete, is_genuine, reaches_next,
}
import ./character { Character, Need, Problem }
import ./hours { Period }
import ./rules { has_all_it_needs, is_impossible }
import ./situation { Situation, Step }
import ./town { PlaceId, Town, TripTimes }

internal data Setting {
  town: read Town,
  character: read Character,
  period: Period,
  home: PlaceId,
  agenda: List<Appointment>,
}

// Finds the character's home and its appointments, unless its plans are impossible. It passes over
// the occurrences of commitments that begin before `bound_from`.
internal fn Setting.new(
  town: Town,
  character: Character,
  period: Period,
  bound_from: Int,
) -> Setting {
  claim if succeeds {
    identical(result.town, town) and result.character == character and result.period == period
  }

  claim if succeeds {
    result.is_right(bound_from) and has_all_it_needs(town, character)
  }

  claim if fails { is_impossible(town, character, period.start(), bound_from) }

  home = town.find(character.home) else fail Problem.unknown_place(character.home)
  refuse_unserved(town, character.needs)
  agenda = agenda_for(town, character.pace, character.commitments, period, bound_from)
  proof in_order(town, character.pace, agenda, period.start())
  Setting { town, character, period, home, agenda }
}

// A misspelled purpose would otherwise be a need that's silently never met.
fn refuse_unserved(town: Town, needs: [Need]) {
  for need in needs {
    if town.serving(need.purpose).is_empty() { fail Problem.unserved_need(need.purpose) }
  }
}

internal fn Setting.trip_times(self) -> TripTimes {
  TripTimes { town: @town, pace: @character.pace }
}

// How things stand for the character when this step is over.
internal fn Setting.situation_after(self, step: Step, next: Appointment?) -> Situation {
  Situation {
    town: @town,
    home: @home,
    here: step.place,
    now: step.until,
    next,
    patience: @character.patience,
    pace: @character.pace,
    is_after_outing: step.is_outing(),
  }
}

// Whether the home is the character's, and the agenda has just the commitments that bind it, in
// order.
internal spec fn Setting.is_right(self, bound_from: Int) -> Bool {
  commitments = @character.commitments
  @town.is_named(@home, @character.home)
    and is_complete(@town, @agenda, commitments, @period.start(), @period.end(), bound_from)
    and reaches_next(@town, @agenda, commitments, @period.end(), bound_from)
    and can_be_kept(@town, @character.pace, @agenda, @period.start())
    and (every j in 0..@agenda.size {
      every i in 0..j { @agenda[i].end <= @agenda[j].start }
    })
    and every each in @agenda { is_genuine(@town, each, commitments, bound_from) }
}
