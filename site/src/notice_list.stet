// What others have done to the viewer's places. It's above every screen until it's dismissed.
import calls
import widgets/relative_time { RelativeTime }
import ../../share/shifts
import ../../src/notices { ShownNotice }
import ./week_strip

pub view NoticeList(unread: List<ShownNotice>) {
  <div class="notices" role="status">
    for notice in unread key notice.shifts[0].number() { <NoticeRow notice={notice}/> }
  </div>
}

view NoticeRow(notice: ShownNotice) {
  live decision = calls.deciding_on(notice)

  <div class="notice">
    <div class="words">
      <p>
        if not notice.text.is_empty() { <span>{notice.text}</span> }
        if notice.whereabouts is some(words) { <span class="whereabouts">{words}</span> }
        <small class="sent muted"><RelativeTime at={notice.sent} is_past={true}/></small>
      </p>
      for detail in notice.details key detail.text {
        <p class="detail">
          <span>{detail.text}</span>
          <small class="dates muted">{shifts.list_text(detail.shifts)}</small>
        </p>
      }
      <p class="dates">
        if notice.shifts.size > 1 { "{notice.shifts.size} half days:" }
        for shift in notice.shifts key shift.number() {
          <a href={week_strip.address_of(shift)}>
            if notice.shifts.size == 1 { {shift.text()} } else { {shift.short_text()} }
          </a>
        }
      </p>
    </div>
    <button
      class="small"
      aria-label="Got it, {shifts.list_text(notice.shifts)}"
      on.click={await Server.notices.dismiss(@decision.seen)}
    >
      "Got it"
    </button>
  </div>
}
