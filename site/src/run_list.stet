// A run's coming half days.
import ../../share/shifts
import ../../src/roster { Entry }
import ./entries
import ./week_strip

pub view RunList(half_days: List<Entry>) {
  <ul class="run-list">
    for entry in half_days key entry.place.shift.number() {
      <li>
        <a href={week_strip.address_of(entry.place.shift)}>{entry.place.shift.short_text()}</a>
        <JobAndStanding entry={entry}/>
      </li>
    }
  </ul>
}

pub view JobAndStanding(entry: Entry) {
  if entry.place.is_overhead { <span class="badge danger">"Overhead"</span> }
  <small class="job">"{entry.place.job.title}, {entry.place.job.place_text()}"</small>
  <small class.warning={not entry.is_confirmed}>{entries.standing(entry)}</small>
}

// Draws nothing if all of the half days are marked, or none is.
pub view MarkWarning(half_days: List<Entry>) {
  live unmarked = half_days.filter(it => not it.place.is_overhead).map(it => it.place.shift)

  if 0 < @unmarked.size < half_days.size {
    <p class="mark-warning danger">
      <strong>"Only part of this run is marked overhead."</strong>
      " Not marked: {shifts.list_text(@unmarked)}."
    </p>
  }
}
