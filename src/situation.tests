import ./hours { Hours }
import ./town { Place }
import /tests/helpers { home, mill, village }

const inn = 2

// Every trip takes 10 minutes.
fn with_inn(open: [Hours]) -> Town { village([Place { name: "Inn", open: copy open }]) }

fn due_at_mill(start: Int) -> Appointment {
  Appointment { commitment: 0, place: mill, start, end: 900 }
}

// Someone with the usual pace and no patience, whose last stay wasn't an outing.
fn situation_at(town: Town, here: PlaceId, now: Int, next: Appointment?) -> Situation {
  Situation { town, home, here, now, next, patience: 0, pace: 100, is_after_outing: false }
}

test "a diary begins at home only if there's a minute to spare there" {
  expect first_step(village(), 100, home, none, now: 0).activity == :at_home
  expect first_step(village(), 100, home, due_at_mill(11), now: 0).activity == :at_home
  expect first_step(village(), 100, home, due_at_mill(10), now: 0)
    == Step { place: mill, activity: :waiting, until: 1 }
  expect first_step(village(), 100, home, due_at_mill(each(0, -60)), now: 0).activity
    == :commitment(0)
}

test "duty calls at the last minute" {
  town = village()
  expect situation_at(town, home, 589, due_at_mill(600)).duty() is none
  expect situation_at(town, home, 590, due_at_mill(600)).duty()?.until == 900
  expect situation_at(town, home, 590, none).duty() is none
}

test "a character goes home for 20 minutes, but not for 19" {
  town = with_inn([])
  expect situation_at(town, inn, 560, due_at_mill(600)).pause()
    == Step { place: home, activity: :at_home, until: 590 }
  expect situation_at(town, inn, 561, due_at_mill(600)).pause()
    == Step { place: mill, activity: :waiting, until: 572 }
}

test "a character who is early for a commitment at home is simply at home" {
  town = with_inn([])
  expect Situation { ..situation_at(town, inn, 585, due_at_mill(600)), home: mill }.pause()
    == Step { place: mill, activity: :at_home, until: 600 }
}

test "a visit has to fit between opening and closing" {
  town = with_inn([Hours.daily(300, 400)])
  (now, fits) = each((289, false), (290, true), (360, true), (361, false))
  expect situation_at(town, home, now, none).can_visit(inn, 30) == fits
}

test "a visit has to leave time to reach the next appointment" {
  town = with_inn([Hours.daily(0, 0)])
  expect situation_at(town, home, 550, due_at_mill(600)).can_visit(inn, 30)
  expect not situation_at(town, home, 551, due_at_mill(600)).can_visit(inn, 30)
}

type Minute = Int where 0 <= it < 20_000
type VisitLength = Int where 1 <= it <= 600

test "the first chance is the one that trying every minute finds" (
  open: List<Hours>,
  now: Minute,
  duration: VisitLength,
  deadline: Minute?,
) {
  town = with_inn(open)
  next = deadline.map(wait => due_at_mill(now + wait))
  found = List
    .filled_by(1441, wait => now + wait)
    .first_where(then => situation_at(town, home, then, next).can_visit(inn, duration))

  expect situation_at(town, home, now, next).first_chance(inn, duration) == found
}

test "a newcomer begins as it would on day 0" {
  expect first_step(village(), 100, home, due_at_mill(511), now: 500)
    == Step { place: home, activity: :at_home, until: 501 }
  expect first_step(village(), 100, home, due_at_mill(510), now: 500)
    == Step { place: mill, activity: :waiting, until: 501 }
  expect first_step(village(), 100, home, due_at_mill(each(500, 440)), now: 500).activity
    == :commitment(0)
}
