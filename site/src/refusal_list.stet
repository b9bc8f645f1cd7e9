// The half days that stopped a step, with a button that unpicks them.
import ../../share/refusals { Refusal }
import ../../share/shifts { Shift }

pub view RefusalList(edit refused: List<Refusal>, edit picked: Set<Shift>) {
  live still_picked = @refused.filter(refusal => @picked.has(refusal.shift))

  fn unpick() {
    for refusal in @refused { @picked.swap_remove(refusal.shift) }
    @refused = []
  }

  if not @still_picked.is_empty() {
    <div class="refusals" role="alert" tabindex="-1" autofocus>
      <strong>"No half day was saved."</strong>
      <ul>
        for refusal in @still_picked key refusal.shift.number() {
          <li><b>"{refusal.shift.text()}: "</b>{refusal.reason}</li>
        }
      </ul>
      <button type="button" on.click={unpick()}>
        "Unpick {@still_picked.size.with_noun("half day", "half days")}"
      </button>
    </div>
  }
}
