// Every place in the half days that haven't ended, as a list to search and filter.
import fields
import icons { Icon }
import extra/data_table
import widgets/tabs
import ../../src/roster { Entry }
import ./entries
import ./layout { Shell }
import ./run_list { MarkWarning, RunList }
import ./week_strip
import ../../src/account

table Scope | label: Str  | empty: Str {
  mine      | "Mine"      | "You have no places coming up. Claim one on the roster."
  waiting   | "In pencil" | "Nobody is waiting for a mechanic."
  everyone  | "Everyone"  | "Nobody has claimed a place yet."
}

fn Scope.includes(self, half_days: [Entry]) -> Bool {
  match self {
    :mine => half_days.any(entry => entry.is_mine)
    :waiting => half_days.any(entry => not entry.is_confirmed)
    :everyone => true
  }
}

fn row_id(entry: Entry) -> Text {
  place = entry.place
  if place.run is some(run) { "run {run}" } else { "{place.shift.number()} {place.person_id}" }
}

// Each row has one place, or all the coming places of a run. They're in the order that they start.
fn listings_of(coming: [Entry]) -> Map<Text, List<Entry>> {
  var found = Map<Text, List<Entry>>()
  for entry in coming { found.get_or_insert(row_id(entry), []).push(entry) }
  found
}

data PlaceRow {
  id: Text,
  name: Text,
  trade: Text,
  job: Text,
  shaft: List<Text>,
  floors: Text,
  status: Text,
}

PlaceRow is fields.Fields

fn PlaceRow.new(id: Str, half_days: [Entry]) -> PlaceRow {
  pencilled = half_days.count(entry => not entry.is_confirmed)
  PlaceRow {
    id,
    name: half_days[0].name,
    trade: half_days[0].trade.label,
    job: distinct(half_days, it => it.place.job.title).join("; "),
    shaft: distinct(half_days, it => it.place.job.shaft.label),
    floors: distinct(half_days, it => it.place.job.floors_text()).join("; "),
    status: match distinct(half_days, entries.standing) {
      [shared] => shared
      else => "{half_days.size - pencilled} confirmed, {pencilled} in pencil."
    },
  }
}

fn distinct(half_days: [Entry], words: fn(Entry) -> Text) -> List<Text> {
  Set.of(half_days.map(words)).keys()
}

view ComingScreen(edit scope: Scope? = none) at "/coming" in Shell {
  live coming = await Server.roster.coming()
  live me = await Server.account.me()
  live listings = listings_of(@coming)

  // The foreman seldom has places of his own.
  live shown: Scope = @scope else if @me.is_foreman { :everyone } else { :mine }

  <title>"Coming up"</title>
  <main class="flow">
    <h1>"Coming up"</h1>
    <tabs.Tabs
      id="scope"
      aria-label="Whose places"
      items={Scope.all}
      selected={@shown}
      on.select={@scope = value}
    >
      view label(choice) {
        "{choice.label} ({@listings.count((_, half_days) => choice.includes(half_days))})"
      }
    </tabs.Tabs>
    <tabs.Panel id="scope">
      <PlaceTable
        key={@shown}
        listings={@listings.filter((_, half_days) => @shown.includes(half_days))}
        empty={@shown.empty}
      />
    </tabs.Panel>
  </main>
}

view PlaceTable(listings: Map<Text, List<Entry>>, empty: Str) {
  var opened = Set<Text>()
  live columns = [
    data_table.column("when", "When", has_data: false),
    data_table.column("name", "Who"),
    data_table.column("trade", "Trade", filter: true),
    data_table.column("job", "Job", cell_class: "wrap"),
    data_table.column("shaft", "Shaft", filter: true, cell_class: "wrap", also_shows: ["floors"]),
    data_table.column("status", "Status", cell_class: "wrap"),
  ]
  live rows = listings.map((id, half_days) => PlaceRow(id, half_days))
  live table = data_table.table(@rows, row => row.id, @columns)

  <data_table.Toolbar table={@table}/>
  <data_table.Table table={@table} label="Places" empty={empty}>
    view row(index, row) {
      half_days = listings.get(row.id) else return
      <data_table.TableRow table={@table} index={index} row={row}>
        view cell(record, field) {
          match field {
            "when" => <When id={row.id} half_days={half_days} opened={edit @opened}/>
            "job" => {
              {record.job}
              if half_days.all(it => it.place.is_overhead) {
                <span class="badge danger">"Overhead"</span>
              }
            }
            "shaft" => "{distinct(half_days, it => it.place.job.place_text()).join("; ")}"
            "status" => <div>
              <span class.warning={half_days.any(it => not it.is_confirmed)}>{record.status}</span>
              <MarkWarning half_days={half_days}/>
            </div>
            else => "{@table.cell_text(record, field)}"
          }
        }
      </data_table.TableRow>
      if half_days.size > 1 and @opened.has(row.id) {
        <tr class="half-days">
          <td colspan={@table.visible_columns.size}><RunList half_days={half_days}/></td>
        </tr>
      }
    }
  </data_table.Table>
  <data_table.Footer table={@table}/>
}

view When(id: Str, half_days: List<Entry>, edit opened: Set<Text>) {
  live first = half_days[0].place.shift
  live is_open = @opened.has(id)

  if half_days.size == 1 {
    <a href={week_strip.address_of(@first)}>{@first.short_text()}</a>
  } else {
    <button
      class="link opener"
      aria-expanded={@is_open}
      on.click={if @is_open { @opened.swap_remove(id) } else { @opened.add(id) }}
    >
      "{half_days.size} half days from {@first.short_text()}"
      <Icon name={if @is_open { icons.chevron_up } else { icons.chevron_down }}/>
    </button>
  }
}
