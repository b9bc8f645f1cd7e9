// One person's place.
import ../../src/roster { Entry }
import ./figure { Portrait }
import ./focus { Focus }
import ./place_actions { PlaceActions }

pub view PlacePanel(entry: Entry, edit focus: Focus) {
  <div class="stack">
    <div class="who">
      <Portrait trade={entry.trade} is_confirmed={entry.is_confirmed}/>
      <hgroup><h2>{entry.name}</h2><p>"{entry.trade.label}, {entry.trade.firm}"</p></hgroup>
    </div>
    <PlaceDetails entry={entry} focus={edit @focus}/>
  </div>
}

pub view PlaceDetails(entry: Entry, edit focus: Focus) {
  live job = entry.place.job

  <div class="details">
    <p><strong>{@job.title}</strong><br/>{@job.place_text()}</p>
    <p class="standing" class.success={entry.is_confirmed} class.warning={not entry.is_confirmed}>
      {entry.status}
    </p>
    if not entry.guests.is_empty() { <p>"Accompanying {entry.guests.join(" and ")}."</p> }
    if entry.place.is_overhead {
      <p class="danger">"Overhead work, which closes the floors beneath it."</p>
    }
    if entry.work_above is some(above) {
      <p class="danger">"It can't be confirmed beneath {above}."</p>
    }
  </div>
  <PlaceActions entry={entry} focus={edit @focus}/>
}
