// Choosing floors, in the drawing or in a form.
import ../../share/tower
import ../../share/tower { Shaft }
import ./focus { Span }
import ./geometry { ceiling_y, floor_y, shaft_left, shaft_width }

// A clear sheet over a shaft, to drag across. A finger scrolls instead, so its tap picks one floor.
// `anchor` is the floor where the drag that's under way began.
pub view DragArea(shaft: Shaft, edit anchor: Int?, on.pick: Span) {
  var is_finger = false

  fn floor_at(pointer: PointerEvent) -> Int {
    floors_down = (pointer.y / pointer.height * F64(shaft.top + 1)).floor()
    shaft.top - floors_down.to_int_clamped(0, shaft.top)
  }

  fn stretch_to(pointer: PointerEvent) {
    on.pick(Span.between(shaft, @anchor else floor_at(pointer), floor_at(pointer)))
  }

  <rect
    class="drag-area"
    role="presentation"
    x={shaft_left}
    y={ceiling_y(shaft.top)}
    width={shaft_width}
    height={floor_y(0) - ceiling_y(shaft.top)}
    on.pointerdown={
      @is_finger = event.touch
      if not event.touch and event.button == 0 { @anchor = floor_at(event) }
    }
    on.pointermove={if @anchor is not none { stretch_to(event) }}
    on.pointerup={
      if @anchor is not none { stretch_to(event) }
      @anchor = none
    }
    on.pointercancel={@anchor = none}
    on.click={if @is_finger { stretch_to(event) }}
  />
}

// On a narrow screen, this brings the shaft into view, with these floors clear of the form.
pub view InView(span: Span) {
  live top = 100.0 * F64(ceiling_y(span.highest)) / F64(geometry.height)

  task scroll {
    restart on span

    await next_draw()
    if Window.matches_media("(width < 60rem)") { Window.scroll_into_view("wanted-floors") }
  }

  <div id="wanted-floors" class="in-view" style.top="{@top}%"></div>
}

// Changing one field moves the others if it has to, so they always make a span.
pub view SpanFields(span: Span, on.pick: Span) {
  <div class="span-fields">
    <label>
      "Shaft"
      <select
        value={span.shaft}
        on.change={on.pick(Span.between(value, span.lowest, span.highest))}
      >
        for shaft in Shaft.all {
          <option value={shaft.name}>{shaft.name.upper_ascii()}</option>
        }
      </select>
    </label>
    <FloorField
      label="From floor"
      top={span.shaft.top}
      floor={span.lowest}
      on.pick={on.pick(Span.between(span.shaft, value, max(value, span.highest)))}
    />
    <FloorField
      label="Up to"
      top={span.shaft.top}
      floor={span.highest}
      on.pick={on.pick(Span.between(span.shaft, min(value, span.lowest), value))}
    />
  </div>
}

view FloorField(label: Str, top: Int, floor: Int, on.pick: Int) {
  <label>
    {label}
    <select value={floor} on.change={on.pick(value)}>
      for choice in reverse 0..=top {
        <option value={choice}>{tower.floor_label(choice)}</option>
      }
    </select>
  </label>
}
