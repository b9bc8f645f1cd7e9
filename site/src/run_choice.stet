// Choosing which of a run's half days a step is taken in.
import calls { CallError }
import ../../share/shifts { Shift }
import ../../src/places { Place }
import ../../src/roster { Entry }
import ./entries
import ./refusal_list { RefusalList, last_refusal }
import ./run_list { JobAndStanding }

pub table RunStep | verb: Str           | button_class: Literal {
  accompany       | "Accompany"         | "primary"
  stop            | "Stop accompanying" | "primary"
  mark            | "Mark"              | "primary"
  clear           | "Unmark"            | "primary"
  hand_over       | "Hand over"         | "primary"
  change          | "Change"            | "primary"
  withdraw        | "Withdraw"          | "danger"
}

// `offered` doesn't follow the roster, so the server can refuse whatever has changed since.
pub data Choice { step: RunStep, run: Int, from: Entry, offered: List<Entry> }

fn Choice.half_days(self) -> Set<Shift> { Set.of(@offered.map(entry => entry.place.shift)) }

pub helper picks_of(choice: Choice, on.close) {
  pub live step = choice.step
  pub live whose = entries.whose(choice.from)
  pub var picked = choice.half_days()

  // Each place stays as it was offered, but who accompanies whom follows the roster.
  live latest = Server.roster.run(choice.from.place.person_id, choice.run)

  pub live listed =
    choice.offered.map(entry => @latest?.first_where(it => it.place == entry.place) else entry)

  pub live chosen = @listed.filter(entry => @picked.has(entry.place.shift))
  pub live refusal = last_refusal()

  pub fn pick_all() { @picked = choice.half_days() }

  pub fn unpick_all() { @picked.clear() }

  pub fn set(shift: Shift, is_picked: Bool) {
    if is_picked { @picked.add(shift) } else { @picked.swap_remove(shift) }
  }

  pub fn close() { on.close() }

  // Makes the call with the picked places, and then closes, or lists the half days that stopped it.
  pub fn send(call: fn(List<Place>) fails CallError) {
    await attempt(places => {
      await call(places)
      true
    })
  }

  // The same, for a call that returns false if the person backs out.
  pub fn attempt(call: fn(List<Place>) -> Bool fails CallError) {
    @refusal.forget()
    is_done = await call(@chosen.map(entry => entry.place)) catch error {
      @refusal.show(error)
      return
    }

    if is_done { on.close() }
  }
}

// The children are the step's own fields.
pub view ChoiceForm(picks: picks_of, children: view(), warning: view(), ...form) {
  <form ...>
    <h2>"{picks.step.verb} {picks.whose} run"</h2>
    children()
    <div class="row">
      <button type="button" class="small" on.click={picks.pick_all()}>"Pick all"</button>
      <button type="button" class="small" on.click={picks.unpick_all()}>"Unpick all"</button>
    </div>
    <div class="choices" role="group" aria-label="Half days">
      for entry in picks.listed key entry.place.shift.number() {
        shift = entry.place.shift
        <label>
          <input
            type="checkbox"
            checked={picks.picked.has(shift)}
            on.change={picks.set(shift, checked)}
          />
          <span><b>{shift.short_text()}</b><JobAndStanding entry={entry}/></span>
        </label>
      }
    </div>
    warning()
    <RefusalList refusal={picks.refusal} picked={picks.picked} on.unpick={picks.set(value, false)}/>
    <footer>
      <button type="button" on.click={picks.close()}>"Cancel"</button>
      <button class={picks.step.button_class} disabled={picks.chosen.is_empty()}>
        "{picks.step.verb} {picks.chosen.size.with_noun("half day", "half days")}"
      </button>
    </footer>
  </form>
}
