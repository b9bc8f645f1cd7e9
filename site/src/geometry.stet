// Where things go in one shaft's drawing, in the units of its viewBox.
import ../../share/tower { top_floor }
import ../../src/roster { Entry, ShaftRoster }
import ./focus { Span }

pub const width = 264
pub const floor_height = 36
pub const sky_height = 44
pub const height = sky_height + (top_floor + 1) * floor_height + 14
pub const shaft_left = 26
pub const shaft_width = 104
pub const shaft_right = shaft_left + shaft_width
pub const note_left = shaft_right + 16
pub const note_height = 66

// The level that people stand on, on this floor.
pub fn floor_y(floor: Int) -> Int { sky_height + (top_floor + 1 - floor) * floor_height }

pub fn ceiling_y(floor: Int) -> Int { floor_y(floor + 1) }

pub type Subject = person(Entry) | open_places | closed_floors

// An annotation. Its line starts at `x` and `y`, and ends at its words, which are at `text_y`.
pub data Note { key id: Text, subject: Subject, x: Int, y: Int, text_y: Int = 0 }

// Each place in a shaft has a lane of its own, so figures never cover each other.
pub fn lane_width(column: ShaftRoster) -> Int {
  shaft_width / max(1, max(column.headcount, column.entries.size))
}

pub fn lane_x(column: ShaftRoster, lane: Int) -> Int {
  shaft_left + lane * lane_width(column) + lane_width(column) / 2
}

// People stand halfway up their floors, but those on an overhead job are at the top of it.
pub fn figure_floor(entry: Entry) -> Int {
  job = entry.place.job
  if entry.place.is_overhead { job.highest } else { (job.lowest + job.highest) / 2 }
}

// Open places are drawn on the open floor that's farthest from anyone, and then nearest the middle.
pub fn open_floor(column: ShaftRoster) -> Int {
  taken = column.entries.map(entry => figure_floor(entry))
  middle = (column.open_from + column.shaft.top) / 2
  floors = List.filled_by(column.shaft.top - column.open_from + 1, i => column.open_from + i)
  floors.max_by(floor => {
    (min(3, taken.map(other => (other - floor).abs()).min() else 3), -(floor - middle).abs())
  }) else middle
}

pub fn open_span(column: ShaftRoster) -> Span {
  Span.between(column.shaft, open_floor(column), open_floor(column))
}

// Returns a shaft's annotations from the top down.
pub fn notes(column: ShaftRoster) -> List<Note> {
  var found = List<Note>()
  for lane, entry in column.entries {
    // Each lane's line is a little lower, so that two from one floor don't merge.
    y = floor_y(figure_floor(entry)) - 22 + 3 * lane
    found.push(Note {
      id: entry.place.person_id,
      subject: :person(entry),
      x: lane_x(column, lane) + 9,
      y,
    })
  }

  if column.open_places > 0 {
    x = lane_x(column, column.headcount - 1) + 7
    found.push(Note { id: "open", subject: :open_places, x, y: floor_y(open_floor(column)) - 16 })
  }

  if column.open_from > 0 {
    y = (floor_y(column.open_from) + floor_y(0)) / 2
    found.push(Note { id: "closed", subject: :closed_floors, x: shaft_right - 12, y })
  }

  found.sort_by(note => note.y)
  for i, y in spread(found.map(note => note.y)) { found[i].text_y = y }
  found
}

// Moves sorted positions apart until each has room for a note, and keeps them in the drawing.
fn spread(wanted: [Int]) -> List<Int> {
  var placed = List<Int>(), highest_free = note_height / 2
  for y in wanted {
    placed.push(max(y, highest_free))
    highest_free = max(y, highest_free) + note_height
  }

  var lowest_free = height - note_height / 2
  for i in reverse 0..placed.size {
    placed[i] = min(placed[i], lowest_free)
    lowest_free = placed[i] - note_height
  }

  placed
}

test "a full shaft's notes don't overlap, or leave the drawing" (floors: [tower.Floor; 7]) {
  placed = spread(floors.map(floor => floor_y(floor) - 16).sorted())
  expect placed[0] >= note_height / 2 and placed[6] <= height - note_height / 2
  for i in 1..7 { expect placed[i] - placed[i - 1] >= note_height }
}
