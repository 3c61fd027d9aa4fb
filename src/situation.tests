import ./town { Place }

const home = 0
const mill = 1
const inn = 2

// Every trip takes 10 minutes.
fn village() -> Town {
  Town.new([Place { name: "Home" }, Place { name: "Mill" }, Place { name: "Inn" }], (_, _) => 10)
}

fn shift(start: Int) -> Appointment { Appointment { commitment: 0, place: mill, start, end: 900 } }

test "a diary begins at home only if there's a minute to spare there" {
  expect first_step(village(), home, none).activity == :at_home
  expect first_step(village(), home, shift(11)).activity == :at_home
  expect first_step(village(), home, shift(10))
    == Step { place: mill, activity: :waiting, until: 1 }
  expect first_step(village(), home, shift(each(0, -60))).activity == :commitment(0)
}

test "duty calls at the last minute" {
  town = village()
  expect Situation { town, here: home, now: 589, next: shift(600) }.duty() is none
  expect Situation { town, here: home, now: 590, next: shift(600) }.duty()?.until == 900
  expect Situation { town, here: home, now: 590, next: none }.duty() is none
}

test "a character goes home for 20 minutes, but not for 19" {
  town = village()
  expect Situation { town, here: inn, now: 560, next: shift(600) }.pause(home)
    == Step { place: home, activity: :at_home, until: 590 }
  expect Situation { town, here: inn, now: 561, next: shift(600) }.pause(home)
    == Step { place: mill, activity: :waiting, until: 572 }
}

test "a character who is early for a commitment at home is simply at home" {
  town = village()
  expect Situation { town, here: inn, now: 585, next: shift(600) }.pause(mill)
    == Step { place: mill, activity: :at_home, until: 600 }
}
