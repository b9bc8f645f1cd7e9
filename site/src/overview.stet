// What's beside the cutaway.
import ../../share/trades { Trade, escort_limit }
import ../../src/places
import ../../src/roster { Roster }
import ./entries
import ./figure { Portrait }
import ./focus { Focus }
import ./geometry
import ./place_actions { AccompanyButton }
import ./place_panel { PlaceDetails }

pub view OwnPlace(shown: Roster, edit focus: Focus) {
  live own = entries.find(shown, shown.my_id)
  live roomiest = shown.shafts.max_by(column => column.open_places)

  <div class="stack">
    <h2 class="kicker">"Your place"</h2>
    if @own is some(entry) {
      <PlaceDetails entry={entry} focus={edit @focus}/>
    } else if @roomiest is some(column) and column.open_places > 0 {
      <p class="muted">
        "You aren't in a shaft this half day."
        <span class="wide-only">" Pick an open place, or drag over the floors that you need."</span>
      </p>
      <button class="primary" on.click={@focus = @focus.with_span(geometry.open_span(column))}>
        "Claim a place"
      </button>
    } else {
      <p class="muted">"You have no place this half day, and none is open."</p>
    }
  </div>
}

pub view WaitingList(shown: Roster) {
  live waiting = entries.all(shown).filter(entry => not entry.is_confirmed)

  if shown.timing is :open and not @waiting.is_empty() {
    <div class="waiting">
      <h2 class="kicker">"Waiting for a mechanic"</h2>
      <ul class="list">
        for entry in @waiting key entry.place.person_id {
          <li>
            <div>{entry.name}<small>{entry.place.job.place_text()}</small></div>
            if entry.work_above is not none {
              <span class="badge danger">"Closed"</span>
            } else if entry.may.accompany {
              <AccompanyButton entry={entry} class="small"/>
            }
          </li>
        }
      </ul>
    </div>
  }
}

pub view KeptMarks(shown: Roster) {
  if not shown.kept_marks.is_empty() {
    <div class="kept-marks">
      <h2 class="kicker">"Withdrew overhead work"</h2>
      <ul class="list">
        for person in shown.kept_marks {
          <li>
            <div>
              {person.name}<small>"Their next place in this half day will be marked too."</small>
            </div>
            if shown.may_mark {
              <button
                class="small"
                aria-label="Clear {person.name}'s mark"
                on.click={await Server.places.clear_kept_mark(shown.shift, person.id)}
              >
                "Clear"
              </button>
            }
          </li>
        }
      </ul>
    </div>
  }
}

pub view Key() {
  <div class="stack">
    <h2 class="kicker">"Key"</h2>
    <ul class="key trades">
      for trade in Trade.all { <li><Portrait trade={trade}/>{trade.label}</li> }
    </ul>
    <ul class="key">
      <li>
        <Portrait trade={:apprentice} is_confirmed={false}/>
        "In pencil until a mechanic signs up. Each can accompany {escort_limit} people."
      </li>
      <li><span class="hatching"></span>"Closed, since something could be dropped from above."</li>
    </ul>
  </div>
}
