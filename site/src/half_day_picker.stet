// Picking the half days for a claim, a week at a time.
import icons { Icon }
import time { Date }
import ../../share/shifts
import ../../share/shifts { Half, Shift }
import ../../src/calendar

pub view HalfDayPicker(first_day: Date, edit picked: Set<Shift>) {
  var monday = first_day.monday()
  live week = Server.calendar.week(@monday)
  live workdays = (@week else []).filter(it => it.timing is :open and it.shift.day.weekday() <= 5)

  fn turn(days: Int) { @monday = @monday.plus_days(days) else @monday }

  <div class="half-days" role="group" aria-label="Half days to claim">
    <div class="turner">
      <button type="button" class="ghost icon small" aria-label="Earlier week" on.click={turn(-7)}>
        <Icon name={icons.chevron_left}/>
      </button>
      <strong>"Week of {shifts.date_text(@monday)}"</strong>
      <button type="button" class="ghost icon small" aria-label="Later week" on.click={turn(7)}>
        <Icon name={icons.chevron_right}/>
      </button>
    </div>
    <div class="days">
      <span></span>
      for half in Half.all { <small>{half.short}</small> }
      for glance in @week else [] key glance.shift.number() {
        shift = glance.shift
        if shift.half is :morning {
          <small>{shifts.weekday_name(shift.day).first_bytes(3)}<br/><b>{shift.day.day}</b></small>
        }
        <ShiftBox shift={shift} is_open={glance.timing is :open} picked={edit @picked}/>
      }
    </div>
    <button
      type="button"
      class="small"
      disabled={@workdays.is_empty()}
      on.click={for glance in @workdays { @picked.add(glance.shift) }}
    >
      "Pick Monday to Friday"
    </button>
    if not @picked.is_empty() {
      <small class="picked muted">
        {shifts.list_text(@picked.keys().sorted_by(it => it.number()))}
      </small>
    }
  </div>
}

view ShiftBox(shift: Shift, is_open: Bool, edit picked: Set<Shift>) {
  <label>
    <input
      type="checkbox"
      aria-label="Claim {shift.text()}"
      checked={@picked.has(shift)}
      disabled={not is_open and not @picked.has(shift)}
      on.change={if checked { @picked.add(shift) } else { @picked.swap_remove(shift) }}
    />
  </label>
}
