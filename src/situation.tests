import ./hours { Hours }
import ./town { Place }

const home = 0
const mill = 1
const inn = 2

// Every trip takes 10 minutes. The hours are the inn's.
fn village(open: [Hours] = []) -> Town {
  places = [Place { name: "Home" }, Place { name: "Mill" }, Place { name: "Inn", open: copy open }]
  Town.new(places, (_, _) => 10)
}

fn shift(start: Int) -> Appointment { Appointment { commitment: 0, place: mill, start, end: 900 } }

test "a diary begins at home only if there's a minute to spare there" {
  expect first_step(village(), 100, home, none).activity == :at_home
  expect first_step(village(), 100, home, shift(11)).activity == :at_home
  expect first_step(village(), 100, home, shift(10))
    == Step { place: mill, activity: :waiting, until: 1 }
  expect first_step(village(), 100, home, shift(each(0, -60))).activity == :commitment(0)
}

test "duty calls at the last minute" {
  town = village()
  expect Situation { town, home, here: home, now: 589, next: shift(600) }.duty() is none
  expect Situation { town, home, here: home, now: 590, next: shift(600) }.duty()?.until == 900
  expect Situation { town, home, here: home, now: 590, next: none }.duty() is none
}

test "a character goes home for 20 minutes, but not for 19" {
  town = village()
  expect Situation { town, home, here: inn, now: 560, next: shift(600) }.pause()
    == Step { place: home, activity: :at_home, until: 590 }
  expect Situation { town, home, here: inn, now: 561, next: shift(600) }.pause()
    == Step { place: mill, activity: :waiting, until: 572 }
}

test "a character who is early for a commitment at home is simply at home" {
  town = village()
  expect Situation { town, home: mill, here: inn, now: 585, next: shift(600) }.pause()
    == Step { place: mill, activity: :at_home, until: 600 }
}

test "a visit has to fit between opening and closing" {
  town = village([Hours.daily(300, 400)])
  (now, fits) = each((289, false), (290, true), (360, true), (361, false))
  expect Situation { town, home, here: home, now, next: none }.can_visit(inn, 30) == fits
}

test "a visit has to leave time to reach the next appointment" {
  town = village([Hours.daily(0, 0)])
  expect Situation { town, home, here: home, now: 550, next: shift(600) }.can_visit(inn, 30)
  expect not Situation { town, home, here: home, now: 551, next: shift(600) }.can_visit(inn, 30)
}

type Minute = Int where 0 <= it < 20_000
type VisitLength = Int where 1 <= it <= 600

test "the first chance is the one that trying every minute finds" (
  open: List<Hours>,
  now: Minute,
  duration: VisitLength,
  deadline: Minute?,
) {
  town = village(open)
  next = deadline.map(wait => shift(now + wait))
  found = List
    .filled_by(1441, wait => now + wait)
    .first_where(
      then => Situation { town, home, here: home, now: then, next }.can_visit(inn, duration)
    )

  expect Situation { town, home, here: home, now, next }.first_chance(inn, duration) == found
}

test "a newcomer begins as it would on day 0" {
  expect first_step(village(), 100, home, shift(511), now: 500)
    == Step { place: home, activity: :at_home, until: 501 }
  expect first_step(village(), 100, home, shift(510), now: 500)
    == Step { place: mill, activity: :waiting, until: 501 }
  expect first_step(village(), 100, home, shift(each(500, 440)), now: 500).activity
    == :commitment(0)
}
