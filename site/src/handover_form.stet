// Handing one place over, and the parts of that form which a run's has too.
import calls
import widgets/dialog
import widgets/toasts
import ../../src/handovers
import ../../src/places { Place }
import ../../src/roster { Entry }

pub view HandoverDialog(entry: Entry, on.close) {
  live place = entry.place
  live decision = calls.deciding_on(@place)

  fn submit(stand_in_id: Text) {
    await Server.handovers.hand_over(@decision.seen, stand_in_id)
    toasts.show("Handed over.")
    await on.close()
  }

  <dialog.Dialog aria-label="Handover" on.close={on.close()}>
    <form on.submit={await submit(form)}>
      <h2>
        "Hand over " if entry.is_mine { "your" } else { "{entry.name}'s" } " place"
      </h2>
      <p>"“{@place.job.title}” ({@place.job.place_text()}), {@place.shift.text()}."</p>
      <StandInField place={@place}/>
      <EscortWarning half_days={[copy entry]}/>
      <footer>
        <button type="button" on.click={on.close()}>"Cancel"</button>
        <button class="primary">"Hand it over"</button>
      </footer>
    </form>
  </dialog.Dialog>
}

// It starts blank, so that nobody is given a job by default.
pub view StandInField(place: Place, ...select) {
  live shown = Server.roster.half_day(none)

  <div>
    <label>
      "Stand-in"
      <select name="stand_in_id" required ...>
        <option value="">"Choose someone"</option>
        for person in @shown?.bookable else [] if person.id != place.person_id {
          <option value={person.id}>{person.name}</option>
        }
      </select>
    </label>
  </div>
}

// Draws nothing unless someone accompanies these places, or is accompanied from them.
pub view EscortWarning(half_days: List<Entry>) {
  live guests = Set.of(half_days.flat_map(entry => entry.guests)).keys()
  live escorts = Set.of(half_days.filter_map(entry => entry.escort?.name)).keys()

  if not @guests.is_empty() {
    <p class="warning">
      "{@guests.join(" and ")} will go back to pencil, until a mechanic signs up again."
    </p>
  }
  if not @escorts.is_empty() {
    <p class="warning">
      "{@escorts.join(" and ")} will no longer be accompanying this job, so a stand-in who isn't a mechanic starts in pencil."
    </p>
  }
}
