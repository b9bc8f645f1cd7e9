// The half-built tower around one shaft. Nothing here depends on who is booked.
import ../../share/tower { Shaft }
import ./geometry {
  ceiling_y, floor_height, floor_y, height, shaft_left, shaft_right, shaft_width, width,
}

// So many floors at the top of each bay are still bare steel.
const steel_floors = 3

pub view Structure(shaft: Shaft) {
  live roof = ceiling_y(shaft.top)
  live street = floor_y(1)

  <g>
    if shaft is :d { <Crane base={@roof}/> }
    <rect class="earth" x="0" y={@street} width={width} height={height - @street}/>
    for floor in 1..=shaft.top {
      y = ceiling_y(floor)
      if floor > shaft.top - steel_floors {
        <path
          class="steel"
          d="M0 {y}h{width}m-1 0v{floor_height}m-64 0v-{floor_height}l64 {floor_height}"
        />
      } else {
        <rect class="slab" x="0" y={y} width={width} height="2"/>
      }
    }
    <path class="street" d="M0 {@street}h{width}"/>
    <Hoistway shaft={shaft}/>
  </g>
}

view Hoistway(shaft: Shaft) {
  live roof = ceiling_y(shaft.top)
  live middle = shaft_left + shaft_width / 2

  <rect
    class="hoistway"
    x={shaft_left - 2}
    y={@roof - 2}
    width={shaft_width + 4}
    height={floor_y(0) - @roof + 4}
  />
  <g class="machine" transform="translate({@middle} {@roof - 4})">
    <path d="M-28 0v-4h56v4zM4 -4v-13h18v13M9 -14v7M13 -14v7M17 -14v7"/>
    <circle cx="-9" cy="-15" r="11"/>
    <circle cx="-9" cy="-15" r="7.5"/>
    <circle cx="-9" cy="-15" r="1.5"/>
  </g>
  for floor in 0..=shaft.top {
    <text class="floor-number" x={shaft_left - 7} y={floor_y(floor) - 14}>
      {tower.floor_label(floor)}
    </text>
    if floor > 0 {
      <path class="landing" d="M{shaft_left} {floor_y(floor)}H{shaft_right}"/>
    }
  }
}

view Crane(base: Int) {
  <g class="crane" transform="translate(204 {base})">
    for section in 0..14 { <path d="M0 {-12 * section}v-12h12v12zl12 -12"/> }
    for section in 0..18 { <path d="M{48 - 12 * section} -168h-12l6 -8zm-6 -8h-12"/> }
    <path d="M0 -176l6 -26l6 26M-130 -176l136 -26l36 26M-12 -168v12h12M-112 -168v62l-20 16m20 -16l20 16"/>
    <rect x="32" y="-168" width="16" height="13"/>
    <rect x="-146" y="-90" width="68" height="5"/>
  </g>
}
