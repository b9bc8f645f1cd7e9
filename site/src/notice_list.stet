// What others have done to the viewer's places. It's above every screen until it's dismissed.
import calls
import widgets/relative_time { RelativeTime }
import ../../share/shifts
import ../../src/notices { Notice }
import ./week_strip

pub view NoticeList(unread: List<Notice>) {
  <div class="notices" role="status">
    for notice in unread key notice.shifts[0].number() { <NoticeRow notice={notice}/> }
  </div>
}

view NoticeRow(notice: Notice) {
  live decision = calls.deciding_on(notice)

  <div class="notice">
    <p>
      for shift in notice.shifts key shift.number() {
        <a href={week_strip.address_of(shift)}>
          if notice.shifts.size == 1 { {shift.text()} } else { {shift.short_text()} }
        </a>
      }
      if not notice.text.is_empty() { <span>{notice.text}</span> }
      if notice.whereabouts is some(words) { <span class="whereabouts">{words}</span> }
      for detail in notice.details key detail.text {
        <span class="detail"><b>"{shifts.list_text(detail.shifts)}: "</b>{detail.text}</span>
      }
      <small class="muted"><RelativeTime at={notice.sent} is_past={true}/></small>
    </p>
    <button
      class="small"
      aria-label="Got it, {shifts.list_text(notice.shifts)}"
      on.click={await Server.notices.dismiss(@decision.seen)}
    >
      "Got it"
    </button>
  </div>
}
