// The week's half days, as links that show how busy each one is.
import icons { Icon }
import ../../share/shifts
import ../../share/shifts { Shift }
import ../../src/calendar { Glance }

pub fn address_of(shift: Shift) -> Href { "/?day={shift.day}&half={shift.half.name}" }

pub view WeekStrip(week: List<Glance>, chosen: Shift) {
  <nav class="week" aria-label="Half days">
    <WeekLink chosen={chosen} days={-7} aria-label="Previous week">
      <Icon name={icons.chevron_left}/>
    </WeekLink>
    <div class="days">
      <span></span>
      for half in shifts.Half.all { <small>{half.short}</small> }
      for glance in week key glance.shift.number() {
        day = glance.shift.day
        if glance.shift.half is :morning {
          <span class="day">"{shifts.weekday_name(day).first_bytes(3)} " <b>{day.day}</b></span>
        }
        <HalfDay glance={glance} is_chosen={glance.shift == chosen}/>
      }
    </div>
    <WeekLink chosen={chosen} days={7} aria-label="Next week">
      <Icon name={icons.chevron_right}/>
    </WeekLink>
  </nav>
}

view WeekLink(chosen: Shift, days: Int, children: view(), ...a) {
  day = chosen.day.plus_days(days) else chosen.day
  <a class="step" href={address_of(Shift { ..chosen, day })} ...>children()</a>
}

view HalfDay(glance: Glance, is_chosen: Bool) {
  <a
    class="half"
    class.shut={glance.timing is not :open}
    class.mine={glance.is_mine}
    href={address_of(glance.shift)}
    aria-current={if is_chosen { "date" }}
    aria-label="{glance.shift.text()}: {describe(glance)}"
    data-tip={describe(glance)}
  >
    if glance.people > 0 { <Icon name={icons.user}/><b>{glance.people}</b> }
    if glance.pencilled > 0 { <Icon name={icons.pencil} class="wide-only"/> }
  </a>
}

fn describe(glance: Glance) -> Text {
  if glance.people == 0 { return "Nobody booked" }
  var words = glance.people.with_noun("person", "people")
  if glance.is_mine { words += " including you" }
  if glance.pencilled > 0 { words += ", {glance.pencilled} in pencil" }
  if glance.has_overhead { words += ", overhead work" }
  words
}
