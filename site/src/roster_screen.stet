// The first screen, which shows one half day.
import time { Date }
import ../../share/shifts { Half, Shift }
import ../../share/tower
import ../../src/account
import ../../src/calendar
import ../../src/roster { Roster }
import ./board { Board }
import ./entries
import ./layout { Shell }
import ./week_strip { WeekStrip }

view RosterScreen(day: Date? = none, half: Half = :morning) at "/" in Shell {
  live shown = await Server.roster.half_day(day.map(chosen => Shift { day: chosen, half }))
  live me = await Server.account.me()
  live week = await Server.calendar.week(day)

  <title>"{@shown.shift.text()} · Who Is in the Shaft"</title>
  <main class="roster">
    <header>
      <hgroup>
        <p class="kicker">"{tower.tower_name} · {@shown.shift.half.hours}"</p>
        <h1>{@shown.shift.text()}</h1>
        <p class="summary">{summary(@shown)}</p>
      </hgroup>
      <WeekStrip week={@week} chosen={@shown.shift}/>
    </header>
    if @me.chores.is_new_site {
      <p class="alert">
        <span>
          "This site is new. "
          <a href="/site">"Set its clock and headcounts, or load a sample crew."</a>
        </span>
      </p>
    }
    <Board key={@shown.shift.number()} shown={@shown}/>
  </main>
}

fn summary(shown: Roster) -> Text {
  everyone = entries.all(shown)
  pencilled = everyone.count(entry => not entry.is_confirmed)
  booked = if everyone.is_empty() {
    "Nobody booked"
  } else {
    "{everyone.size - pencilled} confirmed, {pencilled} in pencil"
  }

  open = shown.shafts.sum(column => column.open_places)
  match shown.timing {
    :open => "{booked}, and {open.with_noun("place", "places")} still open."
    :ended => "{booked}. This half day has ended."
    :too_far => "Places open four weeks ahead."
  }
}
