// The half days that stopped a step, with a button that unpicks them.
import calls { CallError }
import ../../share/refusals { Refusal }
import ../../share/shifts { Shift }

pub helper last_refusal() {
  pub var listed: List<Refusal> = []
  var is_form_gone = false

  task watch_form {
    on_exit(() => { @is_form_gone = true })
    loop { await sleep(24h) }
  }

  // An error that can't be listed is passed on, and so is shown as any other is.
  pub fn show(error: CallError) {
    @listed = refusals.listed_in(error)
    if @listed.is_empty() or @is_form_gone { fail error }
  }

  pub fn forget() { @listed = [] }
}

pub view RefusalList(refusal: last_refusal, picked: Set<Shift>, on.unpick: Shift) {
  live still_picked = refusal.listed.filter(it => picked.has(it.shift))

  fn unpick() {
    for refused in refusal.listed { on.unpick(refused.shift) }
    refusal.forget()
  }

  if not @still_picked.is_empty() {
    <div class="refusals" role="alert" tabindex="-1" autofocus>
      <strong>"No half day was saved."</strong>
      <ul>
        for refused in @still_picked key refused.shift.number() {
          <li><b>"{refused.shift.text()}: "</b>{refused.reason}</li>
        }
      </ul>
      <button type="button" on.click={unpick()}>
        "Unpick {@still_picked.size.with_noun("half day", "half days")}"
      </button>
    </div>
  }
}
