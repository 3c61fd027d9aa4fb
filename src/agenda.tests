import ./character { from_the_first }
import ./hours { Hours }
import ./town { Place }

// The two places are 30 minutes apart, and the diary is for one day.
fn agenda_of(
  commitments: [(Str, Hours)],
  day: Day = 0,
  bound_from: Int = from_the_first,
) -> List<Appointment> {
  town = Town.new([Place { name: "Home" }, Place { name: "Mill" }], (_, _) => 30)
  agenda_for(
    town,
    100,
    commitments.map(((place, hours)) => Commitment { place, hours }),
    Period { first: day, after: day + 1 },
    bound_from,
  )
}

test "appointments come in order, from the one that's under way at minute 0" {
  agenda = agenda_of([("Mill", Hours.weekdays(540, 1020)), ("Home", Hours.daily(1380, 420))])
  expect agenda[0] == Appointment { commitment: 1, place: 0, start: -60, end: 420 }
  expect agenda[..3].map(appointment => appointment.start) == [-60, 540, 1380]
}

test "there has to be time for the trip between two commitments, and no more" {
  work = ("Mill", Hours.daily(540, 1020))
  expect agenda_of([("Home", Hours.once(2, 1050, 1100)), work]).size == 9
  expect agenda_of([("Home", Hours.once(2, 1049, 1100)), work]) fails :clash(1, 0, 2 * 1440 + 1049)
}

test "commitments at one place may touch, but not overlap" {
  work = ("Mill", Hours.once(0, 540, 1020))
  expect agenda_of([work, ("Mill", Hours.once(0, 1020, 1100))]).size == 2
  expect agenda_of([work, ("Mill", Hours.once(0, 600, 660))]) fails :clash(0, 1, 600)
  expect agenda_of([work, work]) fails :clash(0, 1, 540)
}

test "a clash between Sunday night and Monday morning is found in a run of one day" {
  late = ("Mill", Hours.weekly([:sunday], 1380, 1435))
  early = ("Home", Hours.weekly([:monday], 5, 60))
  expect agenda_of([late, early]) fails :clash(0, 1, 7 * 1440 + 5)
}

test "what ended before minute 0 clashes with nothing" {
  late = ("Mill", Hours.weekly([:sunday], 1380, 0))
  expect agenda_of([late, ("Home", Hours.once(0, 5, 60))]).size == 2
}

test "the agenda reaches the next commitment however late it is, and stops there" {
  latest = ("Mill", Hours.once((1 << 32) - 1, 0, 60))
  expect agenda_of([latest, ("Home", Hours.weekly([], 0, 60))]).size == 1
  expect agenda_of([latest, ("Home", Hours.once(500, 0, 60))]).map(each => each.start)
    == [500 * 1440]
  expect agenda_of([latest, ("Home", Hours.daily(0, 60))]).size == 8
}

expect agenda_of([("Moon", Hours.once(500, 0, 60))]) fails :unknown_place("Moon")

test "a later day's agenda runs from the appointment that's under way to a week past the day" {
  agenda = agenda_of([("Home", Hours.daily(1380, 420))], day: 500)
  expect agenda.map(each => each.start) == List.filled_by(9, i => (500 + i) * 1440 - 60)
}

test "what's past clashes with nothing" {
  late = ("Mill", Hours.once(4, 1380, 0))
  expect agenda_of([late, late, ("Home", Hours.once(5, 5, 60))], day: 5).size == 1
}

test "what's passed over clashes with nothing, and isn't the next commitment" {
  early = ("Mill", Hours.once(20, 59, 120))
  commitments = [early, early, ("Home", Hours.once(30, 0, 60))]
  expect agenda_of(commitments, bound_from: 20 * 1440 + 60).map(each => each.commitment) == [2]
  expect agenda_of(commitments, bound_from: 20 * 1440 + 59) fails :clash(0, 1, _)
}
