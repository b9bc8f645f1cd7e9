// Claiming a place. For someone who already has one that half day, the same form changes it.
import calls
import ../../share/tower { JobTitle }
import ../../src/places
import ../../src/roster { Roster }
import ./entries
import ./floor_picker { SpanFields }
import ./focus { Focus, Span }
import ./layout { Field }

pub view ClaimPanel(shown: Roster, span: Span, person_id: Text, edit focus: Focus) {
  // The form starts over for each person, so this keeps what's been typed.
  var typed_title: Text? = none

  <div class="stack">
    <h2>
      if entries.find(shown, person_id) is none { "Claim a place" } else { "Change a place" }
    </h2>
    if shown.bookable.size > 1 {
      <label>
        "For"
        <select value={person_id} on.change={@focus = :claiming(span, value)}>
          for person in shown.bookable { <option value={person.id}>{person.name}</option> }
        </select>
      </label>
    }
    <ClaimForm
      key={person_id}
      shown={shown}
      span={span}
      person_id={person_id}
      typed_title={edit @typed_title}
      focus={edit @focus}
    />
  </div>
}

view ClaimForm(
  shown: Roster,
  span: Span,
  person_id: Text,
  edit typed_title: Text?,
  edit focus: Focus,
) {
  live held = entries.find(shown, person_id)?.place.job
  live decision = calls.deciding_on(@held)

  // The decision only guards a change, so this keeps one from turning into a claim unnoticed.
  var is_meant_as_change = @held is not none

  fn submit(title: JobTitle) {
    if @held is not none {
      await Server.places.change(shown.shift, person_id, @decision.seen, span.job(title))
    } else if @is_meant_as_change {
      @is_meant_as_change = false
      fail calls.invalid("That place has been withdrawn. Press again to claim a new one.")
    } else {
      await Server.places.book(shown.shift, person_id, span.job(title))
    }

    @focus = :place(person_id)
  }

  // allow(unchecked-edit): the floors can come from the drawing, so a Seen guards this and not a draft
  <form on.submit={await submit(form)}>
    <SpanFields span={span} on.pick={@focus = @focus.with_span(value)}/>
    <Field
      label="Job"
      name="title"
      value={@typed_title else @held?.title else ""}
      on.input={@typed_title = value}
      placeholder="Such as hanging doors"
      required
      autofocus
    />
    if @held is some(job) {
      <p class="muted">"This replaces {job.place_text()}."</p>
    } else if not shown.is_mechanic and person_id == shown.my_id {
      <p class="muted">"You'll be pencilled in until a mechanic signs up to accompany you."</p>
    }
    if shown.kept_marks.any(person => person.id == person_id) {
      <p class="warning">
        "This takes the place of overhead work, so it'll be marked too unless the foreman clears that."
      </p>
    }
    <button class="primary">
      if @held is none { "Claim it" } else { "Save the change" }
    </button>
  </form>
}
