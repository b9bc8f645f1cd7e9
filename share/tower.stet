// Corliss Tower's shafts, and a job in one of them.

pub const tower_name = "Corliss Tower"
pub const top_floor = 14
pub const max_headcount = 6

// Floor 0 is the pit.
pub type Floor = Int where 0 <= it <= top_floor, "Choose one of the tower's floors."
pub type Headcount = Int where 0 <= it <= max_headcount, "Choose a number from 0 to 6."

pub table Shaft | label: Str | purpose: Str | top: Floor | usual_headcount: Headcount {
  a             | "Shaft A"  | "High-rise"  | 14         | 4
  b             | "Shaft B"  | "High-rise"  | 14         | 4
  c             | "Shaft C"  | "Service"    | 12         | 5
  d             | "Shaft D"  | "Low-rise"   | 8          | 3
}

pub type JobTitle = Text
  where not it.is_blank() and it.char_count() <= 40, "Say what the job is, in up to 40 characters."

pub data Job { title: JobTitle, shaft: Shaft, lowest: Floor, highest: Floor }
  where lowest <= highest, "The lowest floor can't be above the highest.",
    highest <= shaft.top, "That shaft doesn't go so high."

// Whether all of the other job's floors are among this one's.
pub fn Job.covers(self, other: Job) -> Bool {
  @shaft == other.shaft and @lowest <= other.lowest and other.highest <= @highest
}

// Whether someone on this job could be lower in the shaft than someone on the other.
pub fn Job.reaches_beneath(self, other: Job) -> Bool {
  @shaft == other.shaft and @lowest < other.highest
}

pub fn Job.has_same_floors(self, other: Job) -> Bool { @covers(other) and other.covers(self) }

// The same job, without its floors below this one.
pub fn Job.starting_at(self, floor: Floor) -> Job {
  require @lowest <= floor <= @highest

  Job { ..self, lowest: floor }
}

pub fn Job.floors_text(self) -> Text { floors_text(@lowest, @highest) }

pub fn Job.place_text(self) -> Text { "{@shaft.label}, {@floors_text()}" }

pub fn floors_text(lowest: Int, highest: Int) -> Text {
  if highest == 0 { return "the pit" }
  if lowest == 0 { return "pit to floor {highest}" }
  if lowest == highest { "floor {lowest}" } else { "floors {lowest}–{highest}" }
}

pub fn floor_label(floor: Int) -> Text {
  if floor == 0 { "Pit" } else { "{floor}" }
}

expect floors_text(0, 0) == "the pit" and floors_text(0, 2) == "pit to floor 2"
expect floors_text(3, 3) == "floor 3" and floors_text(3, 5) == "floors 3–5"
