// What others have done to the viewer's places. It's above every screen until it's dismissed.
import calls
import widgets/relative_time { RelativeTime }
import ../../src/notices { Notice }
import ./week_strip

pub view NoticeList(unread: List<Notice>) {
  <div class="notices" role="status">
    for notice in unread key notice.shift.number() { <NoticeRow notice={notice}/> }
  </div>
}

view NoticeRow(notice: Notice) {
  live decision = calls.deciding_on(notice)

  <div class="notice">
    <p>
      <a href={week_strip.address_of(notice.shift)}>{notice.shift.text()}</a>
      <span>{notice.text}</span>
      if notice.whereabouts is some(words) { <span class="whereabouts">{words}</span> }
      <small class="muted"><RelativeTime at={notice.sent} is_past={true}/></small>
    </p>
    <button
      class="small"
      aria-label="Got it, {notice.shift.text()}"
      on.click={await Server.notices.dismiss(@decision.seen)}
    >
      "Got it"
    </button>
  </div>
}
