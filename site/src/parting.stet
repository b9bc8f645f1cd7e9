// Whom a withdrawal or a handover would part from their mechanic or their guest, and the warning.
import calls { CallError }
import ../../src/roster { Entry }
import ./entries

// The server refuses the step unless it's sent the ids of everyone whom it would part. A warning
// that comes while the dialog is open may not have been read, so it only counts after a refusal.
pub helper parting(half_days: List<Entry>) {
  pub live guests = Set.of(half_days.flat_map(entry => entry.guests)).keys()
  pub live escorts = Set.of(half_days.filter_map(entry => entry.escort)).keys()
  live named = (@guests + @escorts).map(person => person.id)
  var pointed_out = @named

  // It's a task so that it waits until the roster that came with the refusal has been drawn.
  task point_out { @pointed_out += @named }

  // Takes the step, which is given the ids of those who've been warned of.
  pub fn send(step: fn(List<Text>) fails CallError) {
    await step(@named.filter(id => @pointed_out.has(id))) catch refusal {
      point_out.restart()
      fail refusal
    }
  }
}

pub view WithdrawalWarning(parted: parting) {
  if not parted.guests.is_empty() {
    <p class="warning">"{entries.names(parted.guests)} will go back to pencil."</p>
  }
}

pub view HandoverWarning(parted: parting) {
  if not parted.guests.is_empty() {
    <p class="warning">
      "{entries.names(parted.guests)} will go back to pencil, until a mechanic signs up again."
    </p>
  }
  if not parted.escorts.is_empty() {
    <p class="warning">
      "{entries.names(parted.escorts)} will no longer be accompanying this job, so a stand-in who isn't a mechanic starts in pencil."
    </p>
  }
}
