// A shift in March 2027. Scenes start on the morning of Monday the 1st.
pub fn march(day: Int, half: Half = :morning) -> Shift {
  Shift { day: Date.of(2027, 3, day) else panic("March has no such day"), half }
}

// Monday to Friday of that first week.
pub const the_week: List<Shift> =
  [1, 2, 3, 4, 5].flat_map(day => [march(day), march(day, :afternoon)])

pub const mornings: List<Shift> = [1, 2, 3, 4, 5].map(day => march(day))

expect march(7, :afternoon).text() == "Sunday afternoon, March 7"
expect list_text([march(2)]) == "Tuesday morning, March 2"

expect list_text([march(1), march(1, :afternoon), march(3, :afternoon)])
  == "Mon 1 Mar, AM and PM; Wed 3 Mar, PM"

test "a shift is current until the hour at which it ends" {
  today = march(1).day
  expect Shift.current(today, each(0, 11)) == march(1)
  expect Shift.current(today, each(12, 16)) == march(1, :afternoon)
  expect Shift.current(today, each(17, 23)) == march(2)
}

test "a shift is open from four weeks ahead until it ends" {
  current = march(1, :afternoon)
  expect march(1).timing(current) is :ended
  expect current.timing(current) is :open and march(29, :afternoon).timing(current) is :open
  expect march(30).timing(current) is :too_far
}

test "a shift can be found from its number" (shift: Shift) {
  expect Shift.from_number(shift.number()) == shift
}
