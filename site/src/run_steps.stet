// The buttons for a step on a run, and the choice of half days that each opens.
import widgets/dialog
import ../../share/shifts { Shift }
import ../../share/tower { Job, JobTitle }
import ../../src/moving_up { Offer }
import ../../src/places { Place }
import ../../src/roster { Entry }
import ../../src/runs
import ./floor_picker { SpanFields }
import ./focus { Span }
import ./half_day_picker { PickBox }
import ./place_dialogs { StandInField }
import ./layout { Field }
import ./parting { HandoverWarning, WithdrawalWarning, parting }
import ./refusal_list { RefusalList, last_refusal }
import ./run_list { JobAndStanding }

table RunStep | verb: Str {
  accompany   | "Accompany"
  stop        | "Stop accompanying"
  mark        | "Mark"
  clear       | "Unmark"
  hand_over   | "Hand over"
  change      | "Change"
  withdraw    | "Withdraw"
}

// Whether the viewer may take the step in this half day, and it has something to do there.
fn RunStep.applies_to(self, entry: Entry) -> Bool {
  match self {
    :accompany => entry.may.accompany and entry.work_above is none
    :stop => entry.may.stop_accompanying
    :mark => entry.may.mark and not entry.place.is_overhead
    :clear => entry.may.mark and entry.place.is_overhead
    :hand_over => entry.may.hand_over
    :change | :withdraw => entry.may.change
  }
}

// `offered` doesn't follow the roster, so the server can refuse whatever has changed since.
data Choice { step: RunStep, run: Int, from: Entry, offered: List<Entry> }

fn Choice.half_days(self) -> Set<Shift> { Set.of(@offered.map(entry => entry.place.shift)) }

// This is kept outside the panel, which goes if its own place is withdrawn or its half day ends.
var open_choice: Choice? = none

pub view RunButtons(entry: Entry, run: Int, half_days: List<Entry>) {
  <div class="row run-steps">
    for step in RunStep.all {
      offered = half_days.filter(it => step.applies_to(it))
      if not offered.is_empty() {
        <button class="small" on.click={@open_choice = Choice { step, run, from: entry, offered }}>
          "{step.verb} run…"
        </button>
      }
    }
  </div>
}

pub view RunDialog() {
  if @open_choice is some(choice) {
    <dialog.AlertDialog aria-label="Half days of the run" on.close={@open_choice = none}>
      <ChoiceForm choice={choice} on.close={@open_choice = none}/>
    </dialog.AlertDialog>
  }
}

view ChoiceForm(choice: Choice, on.close) {
  var picked = choice.half_days()
  var span = Span.of(choice.from.place.job)

  // Each place stays as it was offered, but who accompanies whom follows the roster.
  live latest = Server.roster.run(choice.from.place.person_id, choice.run)
  live listed =
    choice.offered.map(entry => @latest?.first_where(it => it.place == entry.place) else entry)
  live chosen = @listed.filter(entry => @picked.has(entry.place.shift))
  live parted = parting(@chosen)
  live refusal = last_refusal()

  fn submit(title: JobTitle?, stand_in_id: Text?) {
    @refusal.forget()
    job = @span.job(title else choice.from.place.job.title)
    places = @chosen.map(entry => entry.place)
    await @parted.send(warned_of => {
      if await send(choice.step, places, job, stand_in_id, warned_of) { _ = on.close() }
    }) catch error { @refusal.show(error) }
  }

  // allow(unchecked-edit): each place is sent as it was shown, and is refused if it has changed
  <form on.submit={await submit(form)}>
    <h2>
      "{choice.step.verb} " if choice.from.is_mine { "your" } else { "{choice.from.name}'s" } " run"
    </h2>
    if choice.step is :change {
      <SpanFields span={@span} on.pick={@span = value}/>
      <Field label="Job" name="title" value={choice.from.place.job.title} required/>
    }
    if choice.step is :hand_over {
      <StandInField place={choice.from.place} on.change={@refusal.forget()}/>
    }
    <div class="row">
      <button type="button" class="small" on.click={@picked = choice.half_days()}>
        "Pick all"
      </button>
      <button type="button" class="small" on.click={@picked.clear()}>"Unpick all"</button>
    </div>
    <div class="choices" role="group" aria-label="Half days">
      for entry in @listed key entry.place.shift.number() {
        <label>
          <PickBox shift={entry.place.shift} picked={edit @picked}/>
          <span><b>{entry.place.shift.short_text()}</b><JobAndStanding entry={entry}/></span>
        </label>
      }
    </div>
    if choice.step is :withdraw { <WithdrawalWarning parted={@parted}/> }
    if choice.step is :hand_over { <HandoverWarning parted={@parted}/> }
    <RefusalList refusal={@refusal} picked={edit @picked}/>
    <footer>
      <button type="button" on.click={on.close()}>"Cancel"</button>
      <button
        class={if choice.step is :withdraw { "danger" } else { "primary" }}
        disabled={@chosen.is_empty()}
      >
        "{choice.step.verb} {@chosen.size.with_noun("half day", "half days")}"
      </button>
    </footer>
  </form>
}

// Returns false if the foreman turns down an offer.
fn send(
  step: RunStep,
  picked: List<Place>,
  job: Job,
  stand_in_id: Text?,
  warned_of: List<Text>,
) -> Bool {
  match step {
    :accompany => await Server.runs.accompany(picked)
    :stop => await Server.runs.stop(picked)
    :mark => return await mark(picked)
    :clear => await Server.runs.set_overhead(picked, false)
    :hand_over => await Server.runs.hand_over(
      picked,
      stand_in_id else panic("the form requires a stand-in"),
      warned_of,
    )
    :change => await Server.runs.change(picked, job)
    :withdraw => await Server.runs.withdraw(picked, warned_of)
  }

  true
}

fn mark(picked: List<Place>) -> Bool {
  await Server.runs.set_overhead(picked, true) catch refusal {
    if refusal.code != "beneath" { fail refusal }
    offer = await Server.runs.offer(picked) else fail refusal
    is_accepted = await dialog.confirm(
      "Move them up, and mark {offer.size.with_noun("half day", "half days")}?",
      moves_text(offer),
      accept: "Move up and mark",
    )
    if not is_accepted { return false }
    await Server.runs.accept(offer)
  }

  true
}

// Has a sentence for each person and their new floors.
fn moves_text(offer: [Offer]) -> Text {
  var half_days = Map<(Text, Text, Text), List<Shift>>()
  for move in offer.flat_map(part => part.moves) {
    Place { shift, person_id, .. } = move.from.place
    half_days.get_or_insert((person_id, move.name, move.new_floors), []).push(shift)
  }

  sentences =
    half_days.map((who, moved) => "{who.1} would move up to {who.2} on {shifts.list_text(moved)}.")
  sentences.join(" ")
}
