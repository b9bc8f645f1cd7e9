// Looking through all of a roster's shafts at once.
import ../../src/roster { Colleague, Entry, Roster }

pub fn all(shown: Roster) -> List<Entry> { shown.shafts.flat_map(column => column.entries) }

pub fn find(shown: Roster, person_id: Str) -> Entry? {
  all(shown).first_where(entry => entry.place.person_id == person_id)
}

pub fn standing(entry: Entry) -> Text {
  if entry.work_above is none { entry.status } else { "In pencil, beneath overhead work." }
}

pub fn names(people: [Colleague]) -> Text { people.map(person => person.name).join(" and ") }

// As in "your" or "Mia's".
pub fn whose(entry: Entry) -> Text {
  if entry.is_mine { "your" } else { "{entry.name}'s" }
}
