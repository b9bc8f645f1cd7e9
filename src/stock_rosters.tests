// Rosters that the scenes of several files start from.
import test_tabs { BrowserTab }
import ../share/shifts { Shift, march, mornings, the_week }
import ../share/tower { Job }
import ../share/trades { Trade }
import ./runs
import ./sample
import ./site_crew { Hand, hire, job, moves_in, the_foreman }

pub const welding = job("Welding", :a, 4, 5)
pub const hoisting = job("Hoisting", :a, 7, 9)

// Someone new, who has this job on Monday morning.
pub fn booked(name: Str, trade: Trade, work: Job) -> Hand {
  hand = hire(name, trade)
  hand.book(work)
  hand
}

// The same, and the foreman has marked it.
pub fn booked_overhead(name: Str, trade: Trade, work: Job) -> Hand {
  hand = booked(name, trade, work)
  the_foreman().client.send(hand.marking())
  hand
}

pub fn marked_mia(work: Job = hoisting) -> Hand { booked_overhead("Mia", :mechanic, work) }

pub fn pencilled_wes() -> Hand { booked("Wes", :welder, job("Brackets", :a, 4, 6)) }

// Wes, with a run of "Welding" in pencil.
pub fn welder_for(picked: [Shift]) -> Hand {
  wes = hire("Wes", :welder)
  wes.book_all(welding, picked)
  wes
}

// Mia has "Rails" on floors 1 to 6, and accompanies Wes on 2 and 3.
pub fn mia_accompanying_wes() -> (Hand, Hand) {
  mia = booked("Mia", :mechanic, job("Rails", :a, 1, 6))
  wes = booked("Wes", :welder, job("Welding", :a, 2, 3))
  mia.client.send(wes.escorting())
  (mia, wes)
}

// Mia has "Rails" for the five mornings, and Max has "Doors" on Tuesday.
pub fn rails_and_doors() -> (Hand, Hand) {
  (mia, max) = (hire("Mia", :mechanic), hire("Max", :mechanic))
  mia.book_all(job("Rails", :a, 1, 6), mornings)
  max.book(job("Doors", :b, 1, 1), march(2))
  (mia, max)
}

// Mia is hoisting every morning, with Max beside her on Tuesday and Meg in the pit on Thursday.
pub fn hoisting_week() -> (Hand, Hand, Hand) {
  (mia, max, meg) = (hire("Mia", :mechanic), hire("Max", :mechanic), hire("Meg", :mechanic))
  mia.book_all(job("Hoisting", :a, 7, 9), mornings)
  max.book(job("Tag line", :a, 7, 11), march(2))
  meg.book(job("Buffers", :a, 0, 1), march(4))
  (mia, max, meg)
}

// Wes's week is marked, and Mia has moved up to accompany him from floor 5.
pub fn marked_week() -> (Hand, Hand) {
  (foreman, wes, mia) = (the_foreman().client, welder_for(the_week), hire("Mia", :mechanic))
  week = wes.places(the_week)
  mia.client.send(Server.runs.accompany(week))
  expect foreman.send(Server.runs.set_overhead(week, true)) fails e and e.code == "beneath"
  shown = foreman.send(Server.runs.offer(week)) else panic("there's no offer")
  expect moves_in(shown) == the_week.map(shift => "{shift.short_text()}: Mia, floor 5")
  foreman.send(Server.runs.accept(shown))
  (wes, mia)
}

// The foreman's page, once he has loaded the sample.
pub fn sample_tab(address: Str = "/") -> BrowserTab {
  foreman = the_foreman()
  foreman.client.send(Server.sample.load())
  foreman.client.open_tab(address)
}
