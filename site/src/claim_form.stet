// Claiming a place. For someone who already has one that half day, the same form changes it.
import calls
import router
import widgets/toasts
import ../../share/shifts { Shift }
import ../../share/tower { JobTitle }
import ../../src/places
import ../../src/roster { Roster }
import ../../src/runs
import ./entries
import ./floor_picker { SpanFields }
import ./focus { Focus, Span }
import ./half_day_picker { HalfDayPicker }
import ./layout { Field }
import ./refusal_list { RefusalList, last_refusal }
import ./week_strip

// Once someone is picking half days, the form is a claim, whatever is in the one that's shown.
data Entered { title: Text? = none, is_picking: Bool = false, picked: Set<Shift> = Set() }

pub view ClaimPanel(shown: Roster, span: Span, person_id: Text, edit focus: Focus) {
  // The form starts over for each person, so this keeps what's been entered.
  var entered = Entered {}

  <div class="stack">
    <h2>
      if @entered.is_picking or entries.find(shown, person_id) is none {
        "Claim a place"
      } else {
        "Change a place"
      }
    </h2>
    if shown.bookable.size > 1 {
      <label>
        "For"
        <select value={person_id} on.change={@focus = :claiming(span, value)}>
          for person in shown.bookable { <option value={person.id}>{person.name}</option> }
        </select>
      </label>
    }
    <ClaimForm
      key={person_id}
      shown={shown}
      span={span}
      person_id={person_id}
      entered={edit @entered}
      focus={edit @focus}
    />
  </div>
}

view ClaimForm(
  shown: Roster,
  span: Span,
  person_id: Text,
  edit entered: Entered,
  edit focus: Focus,
) {
  live held = if @entered.is_picking { none } else { entries.find(shown, person_id)?.place.job }
  live decision = calls.deciding_on(@held)

  // The decision only guards a change, so this keeps one from turning into a claim unnoticed.
  var is_meant_as_change = @held is not none
  live refusal = last_refusal()

  // Until the other half days' marks have come, the roster already has this one's.
  live has_mark_here = shown.kept_marks.any(person => person.id == person_id)
  live kept_marks = Server.roster.kept_marks(person_id)
  live to_be_marked = (@kept_marks else if @has_mark_here { [shown.shift] } else { [] }).filter(
    shift => if @entered.is_picking { @entered.picked.has(shift) } else { shift == shown.shift }
  )

  fn begin_picking() {
    @entered.is_picking = true
    @entered.picked.add(shown.shift)

    // Otherwise the screen would move on when this half day ends, and take the form with it.
    router.replace(week_strip.address_of(shown.shift))
  }

  fn submit(title: JobTitle) {
    if @entered.is_picking {
      picked = @entered.picked.keys()
      @refusal.forget()
      await Server.runs.book(picked, person_id, span.job(title)) catch error {
        @refusal.show(error)
        return
      }

      toasts.show("Claimed {picked.size.with_noun("half day", "half days")}.")
    } else if @held is not none {
      await Server.places.change(shown.shift, person_id, @decision.seen, span.job(title))
    } else if @is_meant_as_change {
      @is_meant_as_change = false
      fail calls.invalid("That place has been withdrawn. Press again to claim a new one.")
    } else {
      await Server.places.book(shown.shift, person_id, span.job(title))
    }

    @focus = :place(person_id)
  }

  // allow(unchecked-edit): the floors can come from the drawing, so a Seen guards this and not a draft
  <form on.submit={await submit(form)}>
    <SpanFields span={span} on.pick={@focus = @focus.with_span(value)}/>
    <Field
      label="Job"
      name="title"
      value={@entered.title else @held?.title else ""}
      on.input={@entered.title = value}
      placeholder="Such as hanging doors"
      required
      autofocus
    />
    if @entered.is_picking {
      <HalfDayPicker first_day={shown.shift.day} picked={edit @entered.picked}/>
      <RefusalList
        refusal={@refusal}
        picked={@entered.picked}
        on.unpick={@entered.picked.swap_remove(value)}
      />
    } else if @held is none {
      <button type="button" on.click={begin_picking()}>"Pick more half days"</button>
    }
    if @held is some(job) {
      <p class="muted">"This replaces {job.place_text()}."</p>
    } else if not shown.is_mechanic and person_id == shown.my_id {
      <p class="muted">"You'll be pencilled in until a mechanic signs up to accompany you."</p>
    }
    <MarkPromise half_days={@to_be_marked}/>
    <button class="primary" disabled={@entered.is_picking and @entered.picked.is_empty()}>
      if @entered.is_picking {
        "Claim {@entered.picked.size.with_noun("half day", "half days")}"
      } else if @held is none {
        "Claim it"
      } else {
        "Save the change"
      }
    </button>
  </form>
}

view MarkPromise(half_days: List<Shift>) {
  live those = if half_days.size == 1 { "that half day" } else { "those half days" }

  if not half_days.is_empty() {
    <p class="warning">
      "This takes the place of overhead work on {shifts.list_text(half_days)}. It'll be marked too, for {@those} alone, unless the foreman clears that."
    </p>
  }
}
