// The two ways onto the crew: being let in after joining, and being invited.
import calls
import widgets/dialog
import widgets/toasts
import ../../share/trades { Trade }
import ../../src/people { Person }
import ./layout { Field }

pub view LetInForm(person: Person) {
  live decision = calls.deciding_on(person.trade)

  <form class="row" on.submit={await Server.people.set_trade(person.id, @decision.seen, form)}>
    <div><TradeSelect aria-label="{person.name}'s trade"/></div>
    <button aria-label="Let {person.name} in">"Let in"</button>
    <button
      type="button"
      class="ghost"
      aria-label="Turn {person.name} away"
      on.click={await Server.people.set_left(person.id, @decision.seen, true)}
    >
      "Turn away"
    </button>
  </form>
}

pub view InviteDialog(on.close) {
  <dialog.Dialog aria-label="Invitation" on.close={on.close()}>
    <form
      on.submit={
        await Server.people.invite(form)
        toasts.show("The invitation is on its way.", kind: :success)
        on.close()
      }
    >
      <h2>"Invite someone onto the crew"</h2>
      <Field label="Their name" name="name" required autocomplete="off"/>
      <Field label="Their email" name="email" type="email" required autocomplete="off"/>
      <div><label>"Their trade" <TradeSelect/></label></div>
      <footer>
        <button type="button" on.click={on.close()}>"Cancel"</button>
        <button class="primary">"Invite"</button>
      </footer>
    </form>
  </dialog.Dialog>
}

// It starts blank, so that nobody becomes a mechanic by default.
view TradeSelect(...select) {
  <select name="trade" required ...>
    <option value="">"Choose a trade"</option>
    for trade in Trade.all { <option value={trade.name}>{trade.label}</option> }
  </select>
}
