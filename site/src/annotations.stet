// The words beside a shaft. They're HTML over the drawing, so that they wrap and take the focus.
import ../../share/tower
import ../../src/roster { Entry, ShaftRoster }
import ./focus { Focus }
import ./geometry { Note }

pub view Annotation(column: ShaftRoster, note: Note, edit focus: Focus) {
  live left = 100.0 * F64(geometry.note_left) / F64(geometry.width)
  live top = 100.0 * F64(note.text_y) / F64(geometry.height)

  <div class="note" style.left="{@left}%" style.top="{@top}%">
    match note.subject {
      :person(entry) => <PersonNote
        entry={entry}
        on.click={@focus = :place(entry.place.person_id)}
      />
      :open_places => <OpenNote
        column={column}
        on.click={@focus = @focus.with_span(geometry.open_span(column))}
      />
      :closed_floors => <p class="closed">
        <strong>"Closed below {column.open_from}"</strong>
        <span>"by work overhead"</span>
      </p>
    }
  </div>
}

view PersonNote(entry: Entry, ...button) {
  <button class="plain person trade-{entry.trade.name}" class.pencil={not entry.is_confirmed} ...>
    <strong>
      if entry.is_mine { <mark>"You"</mark> } else { {entry.name} }
    </strong>
    <span>{entry.place.job.title}</span>
    <small>"{entry.trade.label}, {short_floors(entry.place.job)}"</small>
    if entry.work_above is not none {
      <em class="danger">"On closed floors"</em>
    } else if flag(entry.is_confirmed, entry.place.is_overhead) is some(words) {
      <em class.danger={entry.place.is_overhead}>{words}</em>
    } else if entry.escort is some(escort) {
      <em>"With {escort.name}"</em>
    }
  </button>
}

fn short_floors(job: tower.Job) -> Text {
  lowest = tower.floor_label(job.lowest).lower_ascii()
  if job.lowest == job.highest { lowest } else { "{lowest}–{job.highest}" }
}

table flag(is_confirmed: Bool, is_overhead: Bool) -> Str? {
  true  | false => none
  true  | true  => "Overhead work"
  false | false => "Needs a mechanic"
  false | true  => "Overhead, in pencil"
}

view OpenNote(column: ShaftRoster, ...button) {
  <button class="plain open" ...>
    <strong>{column.open_places.with_noun("open place", "open places")}</strong>
    <span>{tower.floors_text(column.open_from, column.shaft.top)}</span>
    if column.is_kept_for_mechanic { <em>"Kept for a mechanic"</em> }
  </button>
}
