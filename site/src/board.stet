// The cutaway, and the panel beside it.
import icons { Icon }
import ../../src/roster { Roster }
import ./claim_form { ClaimPanel }
import ./cutaway { Cutaway }
import ./entries
import ./focus { Focus }
import ./overview { KeptMarks, Key, OwnPlace, WaitingList }
import ./place_panel { PlacePanel }

pub view Board(shown: Roster) {
  var focus = Focus.overview
  live picked = if @focus is :place(person_id) { entries.find(shown, person_id) } else { none }

  <div class="board" on.keydown.escape={@focus = :overview}>
    <Cutaway shown={shown} focus={edit @focus}/>
    <div class="lead">
      if @focus is :claiming(span, person_id) {
        <Panel on.close={@focus = :overview}>
          <ClaimPanel
            shown={shown}
            span={span}
            person_id={person_id else shown.my_id}
            focus={edit @focus}
          />
        </Panel>
      } else if @picked is some(entry) {
        <Panel on.close={@focus = :overview}>
          <PlacePanel key={entry.place.person_id} entry={entry} focus={edit @focus}/>
        </Panel>
      } else {
        <OwnPlace shown={shown} focus={edit @focus}/>
      }
    </div>
    <aside><WaitingList shown={shown}/><KeptMarks shown={shown}/><Key/></aside>
  </div>
}

// This isn't a dialog, since the drawing has to stay usable while it's open.
view Panel(children: view(), on.close) {
  <div class="panel card">
    children()
    <button class="ghost icon small close" aria-label="Close" on.click={on.close()}>
      <Icon name={icons.x}/>
    </button>
  </div>
}
