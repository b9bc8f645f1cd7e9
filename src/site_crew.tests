// A crew for scenes, and the calls that they make.
import calls { ExportCall, Seen }
import server/scenarios { TestClient }
import ../share/refusals
import ../share/shifts { Shift, march }
import ../share/tower { Floor, Job, JobTitle, Shaft }
import ../share/trades { Trade }
import ./account { signed_in }
import ./people { id_of, invited }
import ./places { Place }
import ./roster { Entry }
import ./escorts
import ./runs

pub data Hand { client: TestClient, id: Text }

pub fn hire(name: Str, trade: Trade) -> Hand {
  (client, id) = invited(name, trade)
  Hand { client, id }
}

pub fn the_foreman() -> Hand {
  client = signed_in("foreman")
  Hand { id: id_of(client), client }
}

pub fn job(title: JobTitle, shaft: Shaft, lowest: Floor, highest: Floor) -> Job {
  Job { title, shaft, lowest, highest }
}

pub fn Hand.booking(self, wanted: Job, shift: Shift = march(1)) -> ExportCall<()> {
  Server.places.book(shift, @id, wanted)
}

pub fn Hand.book(self, wanted: Job, shift: Shift = march(1)) {
  @client.send(@booking(wanted, shift))
}

pub fn Hand.book_all(self, wanted: Job, picked: [Shift]) {
  @client.send(Server.runs.book(picked, @id, wanted))
}

// The ids of their guests and their mechanics in these half days, whom a warning would name.
pub fn Hand.companions(self, picked: [Shift] = [march(1)]) -> List<Text> {
  picked.map(shift => @entry(shift)).flat_map(entry => {
    if entry.escort is some(escort) { [escort.id] } else { entry.guests.map(guest => guest.id) }
  })
}

pub fn Hand.withdraw(self) {
  @client.send(Server.places.withdraw(@place(), @companions()))
}

pub fn Hand.withdraw_all(self, picked: [Shift]) {
  @client.send(Server.runs.withdraw(@places(picked), @companions(picked)))
}

pub fn Hand.moving(self, wanted: Job) -> ExportCall<()> {
  Server.places.change(march(1), @id, Seen.of(some(@entry().place.job)), wanted)
}

// The call that marks their job as overhead work.
pub fn Hand.marking(self) -> ExportCall<()> { Server.places.set_overhead(@place(), true) }

// The call that a mechanic makes to accompany them.
pub fn Hand.escorting(self) -> ExportCall<()> { Server.escorts.accompany(@place()) }

// Everyone on the roster, shaft by shaft and from the top down.
pub fn Hand.entries(self, shift: Shift = march(1)) -> List<Entry> {
  @client.send(Server.roster.half_day(shift)).shafts.flat_map(it => it.entries)
}

pub fn Hand.entry(self, shift: Shift = march(1)) -> Entry {
  @entries(shift).first_where(it => it.is_mine) else panic("they have no place")
}

// Their own places in the half days that haven't ended.
pub fn Hand.coming(self) -> List<Entry> {
  @client.send(Server.roster.coming()).filter(it => it.is_mine)
}

// Their places in these half days, as they'd be picked for a step.
pub fn Hand.places(self, picked: [Shift]) -> List<Place> {
  picked.map(shift => @entry(shift).place)
}

pub fn Hand.place(self) -> Seen<Place> { Seen.of(@entry().place) }

// Returns why the server refuses this call, and checks that it left the roster alone.
pub fn Hand.refusal(self, call: ExportCall<()>) -> Text {
  before = @entries()
  @client.send(call) catch refused {
    expect @entries() == before
    return refused.message
  }

  "It wasn't refused."
}

// The same for a step over several half days, whose refusal has a line for each.
pub fn Hand.refusals(self, call: ExportCall<()>) -> List<Text> {
  before = @client.send(Server.roster.coming())
  @client.send(call) catch refused {
    expect @client.send(Server.roster.coming()) == before
    return refusals.listed_in(refused).map(it => "{it.shift.short_text()}: {it.reason}")
  }

  ["It wasn't refused."]
}
