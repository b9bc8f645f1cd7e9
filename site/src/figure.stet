// A small figure in a hard hat, for use in an <svg>.
import ../../share/trades { Trade }

// It stands on the point `x`, `y`. Someone who is pencilled in is drawn in outline.
pub view Figure(trade: Trade, is_confirmed: Bool, x: Int, y: Int, is_reaching: Bool = false) {
  <g
    class="figure trade-{trade.name}"
    class.pencil={not is_confirmed}
    transform="translate({x} {y})"
  >
    <path class="legs" d="M-3.8 -11.5h7.6l.6 11.5h-3.1l-1.3 -8l-1.3 8h-3.1z"/>
    if is_reaching {
      <path
        class="body"
        d="M-4 -11v-6l-1.3 5.6l-2.3 -.5l1.9 -7.3q.5 -2 2.6 -2h5.8l3.6 -7.3l2.1 1l-4.4 9.5v7z"
      />
    } else {
      <path
        class="body"
        d="M-4 -11v-6l-1.3 5.6l-2.3 -.5l1.9 -7.3q.5 -2 2.6 -2h6.2q2.1 0 2.6 2l1.9 7.3l-2.3 .5l-1.3 -5.6v6z"
      />
    }
    <path class="stripe" d="M-4 -14.5h8M-1.8 -21v6.5M1.8 -21v6.5"/>
    <circle class="head" cx="0" cy="-24.2" r="2.8"/>
    <path class="hat" d="M-4.8 -24.8v-1h1.2a3.6 3.6 0 0 1 7.2 0h1.2v1z"/>
  </g>
}

// A figure by itself, beside some words.
pub view Portrait(trade: Trade, is_confirmed: Bool = true) {
  <svg class="portrait" viewBox="-10 -31 20 32" aria-hidden="true">
    <Figure trade={trade} is_confirmed={is_confirmed} x={0} y={0}/>
  </svg>
}
