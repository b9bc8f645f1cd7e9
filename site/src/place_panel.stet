// One person's place.
import ../../src/roster { Entry }
import ./entries
import ./figure { Portrait }
import ./focus { Focus }
import ./place_actions { PlaceActions }
import ./run_list { MarkWarning, RunList }
import ./run_steps { RunButtons }

pub view PlacePanel(entry: Entry, edit focus: Focus) {
  <div class="stack">
    <div class="who">
      <Portrait trade={entry.trade} is_confirmed={entry.is_confirmed}/>
      <hgroup><h2>{entry.name}</h2><p>"{entry.trade.label}, {entry.trade.firm}"</p></hgroup>
    </div>
    <PlaceDetails entry={entry} focus={edit @focus}/>
  </div>
}

pub view PlaceDetails(entry: Entry, edit focus: Focus) {
  live job = entry.place.job

  <div class="details">
    <p><strong>{@job.title}</strong><br/>{@job.place_text()}</p>
    <p class="standing" class.success={entry.is_confirmed} class.warning={not entry.is_confirmed}>
      {entry.status}
    </p>
    if not entry.guests.is_empty() { <p>"Accompanying {entries.names(entry.guests)}."</p> }
    if entry.place.is_overhead {
      <p class="danger">"Overhead work, which closes the floors beneath it."</p>
    }
    if entry.work_above is some(above) {
      <p class="danger">"It can't be confirmed beneath {above}."</p>
    }
  </div>
  <PlaceActions entry={entry} focus={edit @focus}/>
  if entry.place.run is some(number) { <RunDetails entry={entry} number={number}/> }
}

view RunDetails(entry: Entry, number: Int) {
  live coming = Server.roster.run(entry.place.person_id, number)

  if @coming is some(half_days) and not half_days.is_empty() {
    <div class="run">
      <h3 class="kicker">"Its run: {half_days.size.with_noun("half day", "half days")} to come"</h3>
      <MarkWarning half_days={half_days}/>
      <RunButtons entry={entry} run={number} half_days={half_days}/>
      <div class="half-days"><RunList half_days={half_days}/></div>
    </div>
  }
}
