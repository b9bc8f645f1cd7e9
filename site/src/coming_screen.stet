// Every place in the half days that haven't ended, as a list to search and filter.
import fields
import extra/data_table { DataTable }
import widgets/tabs
import ../../share/shifts
import ../../share/shifts { Shift }
import ../../src/roster { Entry }
import ./layout { Shell }
import ./week_strip

table Scope | label: Str  | empty: Str {
  mine      | "Mine"      | "You have no places coming up. Claim one on the roster."
  waiting   | "In pencil" | "Nobody is waiting for a mechanic."
  everyone  | "Everyone"  | "Nobody has claimed a place yet."
}

fn Scope.includes(self, entry: Entry) -> Bool {
  match self {
    :mine => entry.is_mine
    :waiting => not entry.is_confirmed
    :everyone => true
  }
}

data PlaceRow {
  id: Text,
  shift_number: Int,
  name: Text,
  trade: Text,
  job: Text,
  shaft: Text,
  floors: Text,
  status: Text,
  is_confirmed: Bool,
  is_overhead: Bool,
}

PlaceRow is fields.Fields

fn PlaceRow.new(entry: Entry) -> PlaceRow {
  place = entry.place
  PlaceRow {
    id: "{place.shift.number()} {place.person_id}",
    shift_number: place.shift.number(),
    name: entry.name,
    trade: entry.trade.label,
    job: place.job.title,
    shaft: place.job.shaft.label,
    floors: place.job.floors_text(),
    status: if entry.work_above is none {
      entry.status
    } else {
      "In pencil, beneath overhead work."
    },
    is_confirmed: entry.is_confirmed,
    is_overhead: place.is_overhead,
  }
}

view ComingScreen(edit scope: Scope = :mine) at "/coming" in Shell {
  live coming = await Server.roster.coming()

  <title>"Coming up"</title>
  <main class="flow">
    <h1>"Coming up"</h1>
    <tabs.Tabs
      id="scope"
      aria-label="Whose places"
      items={Scope.all}
      selected={@scope}
      on.select={@scope = value}
    >
      view label(choice) {
        "{choice.label} ({@coming.count(entry => choice.includes(entry))})"
      }
    </tabs.Tabs>
    <tabs.Panel id="scope">
      <PlaceTable
        key={@scope}
        rows={@coming.filter(entry => @scope.includes(entry)).map(PlaceRow.new)}
        empty={@scope.empty}
      />
    </tabs.Panel>
  </main>
}

view PlaceTable(rows: List<PlaceRow>, empty: Str) {
  live columns = [
    data_table.column("when", "When", has_data: false),
    data_table.column("name", "Who"),
    data_table.column("trade", "Trade", filter: true),
    data_table.column("job", "Job"),
    data_table.column("shaft", "Shaft", filter: true, also_shows: ["floors"]),
    data_table.column("status", "Status", cell_class: "wrap"),
  ]
  live table = data_table.table(rows, row => row.id, @columns)

  <DataTable table={@table} label="Places" empty={empty}>
    view cell(row, field) {
      match field {
        "when" => if Shift.from_number(row.shift_number) is some(shift) {
          <a href={week_strip.address_of(shift)}>{shift.short_text()}</a>
        }
        "job" => {
          {row.job}
          if row.is_overhead { <span class="badge danger">"Overhead"</span> }
        }
        "shaft" => "{row.shaft}, {row.floors}"
        "status" => <span class.warning={not row.is_confirmed}>{row.status}</span>
        else => "{@table.cell_text(row, field)}"
      }
    }
  </DataTable>
}
