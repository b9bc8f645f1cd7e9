// Claiming a place. For someone who already has one that half day, the same form changes it.
import calls
import router
import widgets/toasts
import ../../share/shifts { Shift }
import ../../share/tower { Job, JobTitle }
import ../../src/places
import ../../src/roster { Roster }
import ../../src/runs
import ./entries
import ./floor_picker { SpanFields }
import ./focus { Focus, Span }
import ./half_day_picker { HalfDayPicker }
import ./layout { Field }
import ./refusal_list { RefusalList, last_refusal }
import ./week_strip

data Entered { title: Text? = none, is_picking: Bool = false, picked: Set<Shift> = Set() }

// What the form will do. That can change while it's open, so there's one form for all three, which
// keeps its focus and its messages.
type Purpose = claim_one | claim_several(picked: List<Shift>) | change(held: Job)

// Once someone is picking half days, the form is a claim, whatever is in the one that's shown.
fn Purpose.of(entered: Entered, shown: Roster, person_id: Str) -> Purpose {
  if entered.is_picking { return :claim_several(entered.picked.keys()) }
  if entries.find(shown, person_id) is some(entry) { :change(entry.place.job) } else { :claim_one }
}

table heading(purpose: Purpose) -> Str {
  :claim_one or :claim_several(_) => "Claim a place"
  :change(_)                      => "Change a place"
}

table button_text(purpose: Purpose) -> Text {
  :claim_one             => "Claim it"
  :claim_several(picked) => "Claim {picked.size.with_noun("half day", "half days")}"
  :change(_)             => "Save the change"
}

pub view ClaimPanel(shown: Roster, span: Span, person_id: Text, edit focus: Focus) {
  // The form starts over for each person, so this keeps what's been entered.
  var entered = Entered {}
  live purpose = Purpose.of(@entered, shown, person_id)

  <div class="stack">
    <h2>{heading(@purpose)}</h2>
    if shown.bookable.size > 1 {
      <label>
        "For"
        <select value={person_id} on.change={@focus = :claiming(span, value)}>
          for person in shown.bookable { <option value={person.id}>{person.name}</option> }
        </select>
      </label>
    }
    <ClaimForm
      key={person_id}
      purpose={@purpose}
      shown={shown}
      span={span}
      person_id={person_id}
      entered={edit @entered}
      focus={edit @focus}
    />
  </div>
}

view ClaimForm(
  purpose: Purpose,
  shown: Roster,
  span: Span,
  person_id: Text,
  edit entered: Entered,
  edit focus: Focus,
) {
  live held = if purpose is :change(job) { some(job) } else { none }
  live half_days: List<Shift> = if purpose is :claim_several(picked) {
    picked
  } else {
    [shown.shift]
  }

  live decision = calls.deciding_on(@held)
  live refusal = last_refusal()

  // The decision only guards a change, so this keeps one from turning into a claim unnoticed.
  var began_as_change = purpose is :change(_)

  fn begin_picking() {
    @entered.is_picking = true
    @entered.picked.add(shown.shift)

    // Otherwise the screen would move on when this half day ends, and take the form with it.
    router.replace(week_strip.address_of(shown.shift))
  }

  fn submit(title: JobTitle) {
    job = span.job(title)
    match purpose {
      :claim_one if @began_as_change => {
        @began_as_change = false
        fail calls.invalid("That place has been withdrawn. Press again to claim a new one.")
      }
      :claim_one => await Server.places.book(shown.shift, person_id, job)
      :claim_several(picked) => {
        @refusal.forget()
        await Server.runs.book(picked, person_id, job) catch error {
          @refusal.show(error)
          return
        }

        toasts.show("Claimed {picked.size.with_noun("half day", "half days")}.")
      }
      :change(_) => await Server.places.change(shown.shift, person_id, @decision.seen, job)
    }

    @focus = :place(person_id)
  }

  // allow(unchecked-edit): the floors can come from the drawing, so a Seen guards this and not a draft
  <form on.submit={await submit(form)}>
    <SpanFields span={span} on.pick={@focus = @focus.with_span(value)}/>
    <Field
      label="Job"
      name="title"
      value={@entered.title else @held?.title else ""}
      on.input={@entered.title = value}
      placeholder="Such as hanging doors"
      required
      autofocus
    />
    match purpose {
      :claim_one => {
        <button type="button" on.click={begin_picking()}>"Pick more half days"</button>
        <PencilNote shown={shown} person_id={person_id}/>
      }
      :claim_several(_) => {
        <HalfDayPicker first_day={shown.shift.day} picked={edit @entered.picked}/>
        <RefusalList
          refusal={@refusal}
          picked={@entered.picked}
          on.unpick={@entered.picked.swap_remove(value)}
        />
        <PencilNote shown={shown} person_id={person_id}/>
      }
      :change(job) => <p class="muted">"This replaces {job.place_text()}."</p>
    }
    <MarkPromise shown={shown} person_id={person_id} half_days={@half_days}/>
    <button class="primary" disabled={@half_days.is_empty()}>{button_text(purpose)}</button>
  </form>
}

view PencilNote(shown: Roster, person_id: Text) {
  if not shown.is_mechanic and person_id == shown.my_id {
    <p class="muted">"You'll be pencilled in until a mechanic signs up to accompany you."</p>
  }
}

// Names those of the half days in which this person has kept a mark.
view MarkPromise(shown: Roster, person_id: Text, half_days: List<Shift>) {
  // Until the other half days' marks have come, the roster already has this one's.
  live has_mark_here = shown.kept_marks.any(person => person.id == person_id)
  live kept_marks = Server.roster.kept_marks(person_id)
  live marked = (@kept_marks else if @has_mark_here { [shown.shift] } else { [] }).filter(
    shift => half_days.has(shift)
  )
  live those = if @marked.size == 1 { "that half day" } else { "those half days" }

  if not @marked.is_empty() {
    <p class="warning">
      "This takes the place of overhead work on {shifts.list_text(@marked)}. It'll be marked too, for {@those} alone, unless the foreman clears that."
    </p>
  }
}
