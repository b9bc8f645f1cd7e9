// The dialogs for withdrawing one place, and for handing it over.
import calls
import widgets/dialog
import widgets/toasts
import ../../src/handovers
import ../../src/places { Place }
import ../../src/roster { Entry }
import ./entries
import ./parting { HandoverWarning, WithdrawalWarning, parting }

// The panel makes the call, so that a change from before this opened stops the first press too.
pub view WithdrawalDialog(entry: Entry, on.withdraw: List<Text>, on.close) {
  live parted = parting([copy entry])

  fn submit() {
    await @parted.send(warned_of => await on.withdraw(warned_of))
    await on.close()
  }

  <dialog.AlertDialog aria-label="Withdrawal" on.close={on.close()}>
    <PlaceForm
      heading="Withdraw {entries.whose(entry)} place?"
      place={entry.place}
      on.submit={await submit()}
      on.close={on.close()}
    >
      if entry.guests.is_empty() { <p>"Someone else will be able to claim it."</p> }
      <WithdrawalWarning parted={@parted}/>
      view confirm() { <button class="danger">"Withdraw it"</button> }
    </PlaceForm>
  </dialog.AlertDialog>
}

pub view HandoverDialog(entry: Entry, on.close) {
  live decision = calls.deciding_on(entry.place)
  live parted = parting([copy entry])

  fn submit(stand_in_id: Text) {
    await @parted.send(
      warned_of => await Server.handovers.hand_over(@decision.seen, stand_in_id, warned_of)
    )
    toasts.show("Handed over.")
    await on.close()
  }

  <dialog.Dialog aria-label="Handover" on.close={on.close()}>
    <PlaceForm
      heading="Hand over {entries.whose(entry)} place"
      place={entry.place}
      on.submit={await submit(form)}
      on.close={on.close()}
    >
      <StandInField place={entry.place}/>
      <HandoverWarning parted={@parted}/>
      view confirm() { <button class="primary">"Hand it over"</button> }
    </PlaceForm>
  </dialog.Dialog>
}

view PlaceForm(heading: Str, place: Place, children: view(), confirm: view(), on.close, ...form) {
  <form ...>
    <h2>{heading}</h2>
    <p>"“{place.job.title}” ({place.job.place_text()}), {place.shift.text()}."</p>
    children()
    <footer>
      <button type="button" on.click={on.close()}>"Cancel"</button>
      confirm()
    </footer>
  </form>
}

// It starts blank, so that nobody is given a job by default.
pub view StandInField(place: Place, ...select) {
  live shown = Server.roster.half_day(none)

  <div>
    <label>
      "Stand-in"
      <select name="stand_in_id" required ...>
        <option value="">"Choose someone"</option>
        for person in @shown?.bookable else [] if person.id != place.person_id {
          <option value={person.id}>{person.name}</option>
        }
      </select>
    </label>
  </div>
}
