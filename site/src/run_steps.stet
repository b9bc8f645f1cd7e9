// The buttons for a step on a run, and the form that each opens.
import widgets/dialog
import ../../share/shifts { Shift }
import ../../share/tower { Job, JobTitle }
import ../../src/moving_up { Offer }
import ../../src/places { Place }
import ../../src/roster { Entry }
import ../../src/runs
import ./floor_picker { SpanFields }
import ./focus { Span }
import ./layout { Field }
import ./marking { OfferWords }
import ./parting { HandoverWarning, WithdrawalWarning, parting }
import ./place_dialogs { StandInField }
import ./run_choice { Choice, ChoiceForm, RunStep, picks_of }

// Whether the viewer may take the step in this half day, and it has something to do there.
fn applies_to(step: RunStep, entry: Entry) -> Bool {
  match step {
    :accompany => entry.may.accompany and entry.work_above is none
    :stop => entry.may.stop_accompanying
    :mark => entry.may.mark and not entry.place.is_overhead
    :clear => entry.may.mark and entry.place.is_overhead
    :hand_over => entry.may.hand_over
    :change | :withdraw => entry.may.change
  }
}

// This is kept outside the panel, which goes if its own place is withdrawn or its half day ends.
var open_choice: Choice? = none

pub view RunButtons(entry: Entry, run: Int, half_days: List<Entry>) {
  <div class="row run-steps">
    for step in RunStep.all {
      offered = half_days.filter(it => applies_to(step, it))
      if not offered.is_empty() {
        <button class="small" on.click={@open_choice = Choice { step, run, from: entry, offered }}>
          "{step.verb} run…"
        </button>
      }
    }
  </div>
}

pub view RunDialog() {
  if @open_choice is some(choice) {
    <dialog.AlertDialog aria-label="Half days of the run" on.close={@open_choice = none}>
      <StepForm choice={choice} on.close={@open_choice = none}/>
    </dialog.AlertDialog>
  }
}

view StepForm(choice: Choice, on.close) {
  live picks = picks_of(choice, on.close: on.close())

  match choice.step {
    :accompany => <ChoiceForm
      picks={@picks}
      on.submit={await @picks.send(places => await Server.runs.accompany(places))}
    />
    :stop => <ChoiceForm
      picks={@picks}
      on.submit={await @picks.send(places => await Server.runs.stop(places))}
    />
    :mark => <ChoiceForm picks={@picks} on.submit={await @picks.attempt(mark)}/>
    :clear => <ChoiceForm
      picks={@picks}
      on.submit={await @picks.send(places => await Server.runs.set_overhead(places, false))}
    />
    :hand_over => <HandoverForm picks={@picks} place={choice.from.place}/>
    :change => <ChangeForm picks={@picks} job={choice.from.place.job}/>
    :withdraw => <WithdrawalForm picks={@picks}/>
  }
}

view HandoverForm(picks: picks_of, place: Place) {
  live parted = parting(picks.chosen)

  fn submit(stand_in_id: Text) {
    await picks.send(places => {
      await @parted.send(warned_of => await Server.runs.hand_over(places, stand_in_id, warned_of))
    })
  }

  // allow(unchecked-edit): the stand-in starts blank, and replaces nothing that was saved
  <ChoiceForm picks={picks} on.submit={await submit(form)}>
    <StandInField place={place} on.change={picks.refusal.forget()}/>
    view warning() { <HandoverWarning parted={@parted}/> }
  </ChoiceForm>
}

view ChangeForm(picks: picks_of, job: Job) {
  var span = Span.of(job)

  fn submit(title: JobTitle?) {
    await picks.send(places => await Server.runs.change(places, @span.job(title else job.title)))
  }

  // allow(unchecked-edit): each place is sent as it was shown, and is refused if it has changed
  <ChoiceForm picks={picks} on.submit={await submit(form)}>
    <SpanFields span={@span} on.pick={@span = value}/>
    <Field label="Job" name="title" value={job.title} required/>
  </ChoiceForm>
}

view WithdrawalForm(picks: picks_of) {
  live parted = parting(picks.chosen)

  fn submit() {
    await picks.send(places => {
      await @parted.send(warned_of => await Server.runs.withdraw(places, warned_of))
    })
  }

  <ChoiceForm picks={picks} on.submit={await submit()}>
    view warning() { <WithdrawalWarning parted={@parted}/> }
  </ChoiceForm>
}

// Returns false if the foreman turns down an offer.
fn mark(picked: List<Place>) -> Bool {
  await marking.mark_or_offer(
    mark: () => await Server.runs.set_overhead(picked, true),
    find_offer: () => await Server.runs.offer(picked),
    describe: (offer, _) => OfferWords {
      what: offer.size.with_noun("half day", "half days"),
      moves: moves_text(offer),
    },
    accept: offer => await Server.runs.accept(offer),
  )
}

// Has a sentence for each person and their new floors.
fn moves_text(offer: [Offer]) -> Text {
  var half_days = Map<(Text, Text, Text), List<Shift>>()
  for move in offer.flat_map(part => part.moves) {
    Place { shift, person_id, .. } = move.from.place
    half_days.get_or_insert((person_id, move.name, move.new_floors), []).push(shift)
  }

  sentences =
    half_days.map((who, moved) => "{who.1} would move up to {who.2} on {shifts.list_text(moved)}.")
  sentences.join(" ")
}
