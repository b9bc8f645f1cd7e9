// What a visitor sees: the sign-in form, beside a drawing that explains the roster.
import ../../share/tower
import ../../share/trades { Trade }
import ./cutaway { ClosedFloors }
import ./figure { Figure }
import ./geometry { floor_y, note_left }
import ./sign_in { SignInForm }
import ./structure { Structure }

pub view Welcome() {
  <main class="welcome">
    <div class="stack">
      <hgroup>
        <p class="kicker">"{tower.tower_name} · Site roster"</p>
        <h1>"Who Is in the Shaft"</h1>
        <p class="lede">
          "Claim a half day and a span of floors, and see who would be working above you."
        </p>
      </hgroup>
      <SignInForm/>
    </div>
    <svg viewBox="0 44 {geometry.width} {geometry.height - 44}" aria-hidden="true">
      <Structure shaft={:d}/>
      <ClosedFloors below={4}/>
      <Example trade={:electrician} is_confirmed={false} x={98} floor={7} words="Pencilled in"/>
      <Example trade={:mechanic} is_confirmed={true} x={62} floor={4} words="Overhead work"/>
      <Caption x={100} floor={2} words="Closed beneath it"/>
    </svg>
  </main>
}

view Example(trade: Trade, is_confirmed: Bool, x: Int, floor: Int, words: Str) {
  <Figure trade={trade} is_confirmed={is_confirmed} x={x} y={floor_y(floor)}/>
  <Caption x={x + 11} floor={floor} words={words}/>
}

view Caption(x: Int, floor: Int, words: Str) {
  <path d="M{x} {floor_y(floor) - 17}H{note_left}"/>
  <text x={note_left + 4} y={floor_y(floor) - 13}>{words}</text>
}
