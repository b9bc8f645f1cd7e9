// The foreman's crew list. For anyone else the query is refused, and they get the error page.
import calls
import fields
import icons { Icon }
import extra/data_table { DataTable }
import widgets/dialog
import widgets/menus
import ../../share/trades { Trade }
import ../../src/people { Person }
import ./layout { Shell }
import ./people_forms { InviteDialog, LetInForm }

data CrewRow { name: Text, trade: Text, firm: Text, email: Text, status: Text, id: Text }

CrewRow is fields.Fields

fn CrewRow.new(person: Person) -> CrewRow {
  CrewRow {
    id: person.id,
    name: person.name,
    trade: person.trade?.label else "",
    firm: person.trade?.firm else "",
    email: person.email,
    status: status_of(person.has_left, person.is_invited, person.is_foreman),
  }
}

table status_of(has_left: Bool, is_invited: Bool, is_foreman: Bool) -> Str {
  true | _    | _    => "Off site"
  _    | true | _    => "Invited"
  _    | _    | true => "Foreman"
  _    | _    | _    => "On site"
}

fn is_at_gate(person: Person) -> Bool { person.trade is none and not person.has_left }

view PeopleScreen() at "/crew" in Shell {
  live everyone = await Server.people.list()
  live newcomers = @everyone.filter(is_at_gate)
  var is_inviting = false

  <title>"Crew"</title>
  <main class="flow">
    <header>
      <hgroup>
        <h1>"Crew"</h1>
        <p>"Only those you list as mechanics can work alone or accompany others."</p>
      </hgroup>
      <button class="primary" on.click={@is_inviting = true}>"Invite someone"</button>
    </header>
    if not @newcomers.is_empty() {
      <div class="card stack">
        <h2>"Waiting at the gate"</h2>
        <ul class="list">
          for person in @newcomers {
            <li class="row">
              <div>{person.name}<small>{person.email}</small></div>
              <LetInForm person={person}/>
            </li>
          }
        </ul>
      </div>
    }
    <CrewTable crew={@everyone.filter(person => not is_at_gate(person))}/>
    if @is_inviting { <InviteDialog on.close={@is_inviting = false}/> }
  </main>
}

view CrewTable(crew: List<Person>) {
  live columns = [
    data_table.column("name", "Name"),
    data_table.column("trade", "Trade", filter: true),
    data_table.column("firm", "Firm"),
    data_table.column("email", "Email"),
    data_table.column("status", "Status", filter: true),
    data_table.actions_column("Actions"),
  ]
  live table =
    data_table.table(crew.map(CrewRow.new), row => row.id, @columns, default_sort: "name")

  <DataTable table={@table} label="Crew">
    view cell(row, field) {
      if field != "actions" {
        "{@table.cell_text(row, field)}"
      } else if crew.first_where(person => person.id == row.id) is some(person) {
        <PersonMenu person={person}/>
      }
    }
  </DataTable>
}

view PersonMenu(person: Person) {
  live decision = calls.deciding_on(person.trade)

  action change_trade(trade: Trade) {
    skip if running

    if person.trade == :mechanic and trade != :mechanic {
      question = "Is {person.name} no longer a mechanic?"
      detail = "They'll lose their coming places, and anyone relying on them goes back to pencil."
      if not await dialog.confirm(question, detail, accept: "Change trade", is_destructive: true) {
        return
      }
    }

    await Server.people.set_trade(person.id, @decision.seen, trade)
  }

  action set_left(has_left: Bool) {
    skip if running

    question = "Take {person.name} off the site?"
    detail = if person.trade == :mechanic {
      "They'll be signed out and lose their coming places, and anyone relying on them goes back to pencil."
    } else {
      "They'll be signed out, and lose their coming places."
    }

    if not has_left
        or await dialog.confirm(question, detail, accept: "Take off", is_destructive: true) {
      await Server.people.set_left(person.id, @decision.seen, has_left)
    }
  }

  action set_foreman(is_foreman: Bool) {
    skip if running

    question = "Make {person.name} a foreman?"
    detail = "They'll be able to do all that you can, including taking you off the site."
    if not is_foreman or await dialog.confirm(question, detail, accept: "Make foreman") {
      await Server.people.set_role(person.id, if is_foreman { :foreman } else { :member })
    }
  }

  <menus.Menu aria-label="Change {person.name}" class="ghost icon small">
    view label() { <Icon name={icons.ellipsis}/> }
    for trade in Trade.all {
      <menus.RadioItem checked={person.trade == trade} on.click={change_trade(trade)}>
        {trade.label}
      </menus.RadioItem>
    }
    if not person.is_me {
      <hr/>
      <menus.MenuItem on.click={set_foreman(not person.is_foreman)}>
        if person.is_foreman { "No longer a foreman" } else { "Make a foreman" }
      </menus.MenuItem>
      <menus.MenuItem on.click={set_left(not person.has_left)}>
        if person.has_left { "Let back on site" } else { "Take off the site" }
      </menus.MenuItem>
    }
  </menus.Menu>
}
