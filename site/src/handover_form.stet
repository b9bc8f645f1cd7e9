// Handing one place over, and the part of that form which a run's has too.
import calls
import widgets/dialog
import widgets/toasts
import ../../src/handovers
import ../../src/places { Place }
import ../../src/roster { Entry }
import ./parting { HandoverWarning, parting }

pub view HandoverDialog(entry: Entry, on.close) {
  live place = entry.place
  live decision = calls.deciding_on(@place)
  live parted = parting([copy entry])

  fn submit(stand_in_id: Text) {
    await Server.handovers.hand_over(@decision.seen, stand_in_id, @parted.warned_of) catch refusal {
      @parted.after_refusal()
      fail refusal
    }

    toasts.show("Handed over.")
    await on.close()
  }

  <dialog.Dialog aria-label="Handover" on.close={on.close()}>
    <form on.submit={await submit(form)}>
      <h2>
        "Hand over " if entry.is_mine { "your" } else { "{entry.name}'s" } " place"
      </h2>
      <p>"“{@place.job.title}” ({@place.job.place_text()}), {@place.shift.text()}."</p>
      <StandInField place={@place}/>
      <HandoverWarning parted={@parted}/>
      <footer>
        <button type="button" on.click={on.close()}>"Cancel"</button>
        <button class="primary">"Hand it over"</button>
      </footer>
    </form>
  </dialog.Dialog>
}

// It starts blank, so that nobody is given a job by default.
pub view StandInField(place: Place, ...select) {
  live shown = Server.roster.half_day(none)

  <div>
    <label>
      "Stand-in"
      <select name="stand_in_id" required ...>
        <option value="">"Choose someone"</option>
        for person in @shown?.bookable else [] if person.id != place.person_id {
          <option value={person.id}>{person.name}</option>
        }
      </select>
    </label>
  </div>
}
