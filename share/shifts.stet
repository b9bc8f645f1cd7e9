// Half days, and which of them can still be claimed.
import time { Date }

pub const days_ahead = 28

pub table Half | label: Str  | short: Str | hours: Str    | ending_hour: Int {
  morning      | "Morning"   | "AM"       | "07:00–12:00" | 12
  afternoon    | "Afternoon" | "PM"       | "12:30–17:00" | 17
}

pub data Shift { day: Date, half: Half }

pub type Timing = ended | open | too_far

// Counts half days since 1970, so shifts are in the order of their numbers.
pub fn Shift.number(self) -> Int { @day.day_number() * 2 + Int(@half) }

pub fn Shift.from_number(number: Int) -> Shift? {
  claim if result is some(shift) { shift.number() == number }

  day_number = try time.DayNumber.of(number.floor_div(2))
  half: Half = if number.floor_mod(2) == 0 { :morning } else { :afternoon }
  Shift { day: Date.from_day_number(day_number), half }
}

// The first shift that hasn't ended, when the site's clock shows this hour.
pub fn Shift.current(today: Date, hour: Int) -> Shift {
  if Half.all.first_where(it => hour < it.ending_hour) is some(half) {
    return Shift { day: today, half }
  }

  Shift { day: today.plus_days(1) else today, half: :morning }
}

pub fn Shift.timing(self, current: Shift) -> Timing {
  if @number() < current.number() { return :ended }
  if time.days_between(current.day, @day) > days_ahead { :too_far } else { :open }
}

// As in "Monday morning, March 1".
pub fn Shift.text(self) -> Text { "{weekday_name(@day)} {@half.name}, {date_text(@day)}" }

// As in "Mon 1 Mar, AM".
pub fn Shift.short_text(self) -> Text {
  month = time.month_names[@day.month - 1]
  "{weekday_name(@day).first_bytes(3)} {@day.day} {month.first_bytes(3)}, {@half.short}"
}

// As in "Mon 1 Mar, AM and PM; Wed 3 Mar, PM", for half days that are in order.
pub fn list_text(listed: [Shift]) -> Text {
  if listed is [only] { return only.text() }
  var days = Map<Date, Text>()
  for shift in listed {
    days[shift.day] = if days.get(shift.day) is some(morning) {
      "{morning} and {shift.half.short}"
    } else {
      shift.short_text()
    }
  }

  days.values().join("; ")
}

pub fn date_text(day: Date) -> Text { "{time.month_names[day.month - 1]} {day.day}" }

const weekday_names: [Str; 7] = [
  "Monday", "Tuesday", "Wednesday", "Thursday", "Friday", "Saturday", "Sunday",
]

pub fn weekday_name(day: Date) -> Text { weekday_names[day.weekday() - 1] }
