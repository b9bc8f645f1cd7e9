// The roster as a cutaway: the shafts side by side, with a figure for each person.
import ../../src/roster { Entry, Roster, ShaftRoster }
import ./annotations { Annotation }
import ./figure { Figure }
import ./floor_picker { DragArea, InView }
import ./focus { Focus, Span }
import ./geometry { ceiling_y, floor_y, note_left, shaft_left, shaft_right, shaft_width }
import ./structure { Structure }

pub view Cutaway(shown: Roster, edit focus: Focus) {
  <div class="cutaway">
    for column in shown.shafts key column.shaft {
      <ShaftColumn column={column} is_open={shown.timing is :open} focus={edit @focus}/>
    }
  </div>
}

view ShaftColumn(column: ShaftRoster, is_open: Bool, edit focus: Focus) {
  live shaft = column.shaft
  live notes = geometry.notes(column)
  var anchor: Int? = none

  <div class="column shaft-{@shaft.name}" role="group" aria-label={@shaft.label}>
    <hgroup>
      <h2>{@shaft.label}</h2>
      <p>"{@shaft.purpose} · {occupancy(column)}"</p>
    </hgroup>
    <div class="drawing">
      // The annotations say in words all that this shows.
      <svg viewBox="0 0 {geometry.width} {geometry.height}" aria-hidden="true">
        <Structure shaft={@shaft}/>
        if column.open_from > 0 { <ClosedFloors below={column.open_from}/> }
        for note in @notes {
          <path
            class="leader"
            d="M{note.x} {note.y}H{shaft_right + 6}L{note_left - 3} {note.text_y}h3"
          />
        }
        for place in 0..column.open_places {
          <OpenPlace
            x={geometry.lane_x(column, column.entries.size + place)}
            floor={geometry.open_floor(column)}
          />
        }
        if @focus is :claiming(span, _) and span.shaft == @shaft { <WantedFloors span={span}/> }
        if is_open {
          <DragArea
            shaft={@shaft}
            anchor={edit @anchor}
            on.pick={@focus = @focus.with_span(value)}
          />
        }
        for lane, entry in column.entries key entry.place.person_id {
          theirs = Focus.place(entry.place.person_id)
          <g role="presentation" class.picked={@focus == theirs} on.click={@focus = theirs}>
            <Occupant column={column} lane={lane} entry={entry}/>
          </g>
        }
      </svg>
      // Scrolling during a drag would move the floors under the pointer.
      if @focus is :claiming(span, _) and span.shaft == @shaft and @anchor is none {
        <InView span={span}/>
      }
      for note in @notes {
        <Annotation column={column} note={note} focus={edit @focus}/>
      }
    </div>
  </div>
}

fn occupancy(column: ShaftRoster) -> Text {
  count = column.entries.size
  if count > column.headcount { return "{count} booked" }
  if column.headcount == 0 { "shut by the foreman" } else { "{count} of {column.headcount} taken" }
}

// A person, and a band over the floors that they've claimed.
view Occupant(column: ShaftRoster, lane: Int, entry: Entry) {
  live job = entry.place.job
  live x = geometry.lane_x(column, lane)
  live y = floor_y(geometry.figure_floor(entry))
  live reach = min(11, geometry.lane_width(column) / 2 - 1)
  live top = ceiling_y(@job.highest) + 2

  <g class="occupant trade-{entry.trade.name}" class.pencil={not entry.is_confirmed}>
    <rect
      class="span"
      x={@x - @reach}
      y={@top}
      width={2 * @reach}
      height={floor_y(@job.lowest) - @top}
      rx="2"
    />
    <path class="plank" d="M{@x - @reach} {@y - 1}h{2 * @reach}"/>
    <Figure
      trade={entry.trade}
      is_confirmed={entry.is_confirmed}
      x={@x}
      y={@y - 2}
      is_reaching={entry.place.is_overhead}
    />
    if entry.place.is_overhead and @job.highest > 0 {
      <path class="falling" d="M{@x} {@y + 4}v4m0 3v5m0 3v10m-4 -5l4 5l4 -5"/>
    }
  </g>
}

view WantedFloors(span: Span) {
  top = ceiling_y(span.highest)

  <rect
    class="wanted"
    x={shaft_left}
    y={top}
    width={shaft_width}
    height={floor_y(span.lowest) - top}
  />
}

view OpenPlace(x: Int, floor: Int) {
  <g class="open-place" transform="translate({x} {floor_y(floor) - 16})">
    <circle r="7"/>
    <path d="M-3 0h6M0 -3v6"/>
  </g>
}

pub view ClosedFloors(below: Int) {
  live depth = floor_y(0) - floor_y(below)

  // An inner <svg> clips the hatching.
  <svg class="closed" x={shaft_left} y={floor_y(below)} width={shaft_width} height={@depth}>
    <rect width={shaft_width} height={@depth}/>
    for y in 0..@depth + shaft_width by 7 { <path d="M0 {y}l{shaft_width} -{shaft_width}"/> }
  </svg>
}
