// The helpers that scenes share: accounts, a crew, the calls that they make and what they see.
import calls { Edit, ExportCall, Seen }
import test_tabs { BrowserTab, css }
import server/scenarios {
  Checkpoint, Reply, TestClient, anonymous, as_user, becomes_true, checkpoint, last_as_reply,
}
import ../share/joining { anyone_may_join }
import ../share/refusals
import ../share/shifts { Shift, march }
import ../share/tower { Floor, Headcount, Job, JobTitle, Shaft }
import ../share/trades { Trade }
import ./account
import ./escorts
import ./handovers
import ./moving_up { Offer }
import ./notices { ShownNotice }
import ./people
import ./places { Place }
import ./reset
import ./roster { Entry }
import ./runs
import ./site_setup

// ## Accounts

// `Server.FILE.NAME(…)` makes the call that the page would. A client's `send` sends it and returns
// the result, or fails as it would on the page. `post_call` returns the whole reply.
pub fn joined(name: Str) -> TestClient {
  if not anyone_may_join { return invited(name).0 }
  since = checkpoint()
  _ = post_join(name, none)
  as_user(name).with_login(post_join(name, mailed_code(name, since)))
}

pub fn post_join(name: Str, code: Text?) -> Reply {
  anonymous()
    .post_call(Server.account.join(name, "{name.lower_ascii()}@example.com", "a-password", code))
}

// Returns the code in the newest mail to them, which starts with that or with a link that ends in
// it.
pub fn mailed_code(name: Str, since: Checkpoint) -> Text {
  to_them: Text = "MAIL {name.lower_ascii()}@example.com"
  expect becomes_true(20s, () => not since.outgoing_calls(to_them).is_empty())
  line = copy last_as_reply(since.outgoing_calls(to_them)).body.lines()[0]
  Text(line.cut('#').1 else line)
}

// The settings in `play` add a foreman, who is `signed_in("foreman")`.
pub fn signed_in(name: Str) -> TestClient {
  signing_in = Server.account.sign_in("{name}@example.com", "a-password")
  as_user(name).with_login(anonymous().post_call(signing_in))
}

pub fn sign_in_by_form(tab: BrowserTab, name: Str, password: Str) {
  tab.type("Email", "{name}@example.com")
  tab.type("Password", password)
  tab.click("Sign in")
}

// Returns someone whom the foreman has invited, and their account's id.
pub fn invited(name: Str, trade: Trade = :electrician) -> (TestClient, Text) {
  (foreman, since) = (signed_in("foreman"), checkpoint())
  foreman.send(Server.people.invite(name, "{name.lower_ascii()}@example.com", trade))
  anonymous().send(Server.reset.set_password(mailed_code(name, since), "a-password"))
  client = signed_in(name)
  (copy client, id_of(client))
}

pub fn id_of(client: TestClient) -> Text { client.send(Server.account.me()).id }

// ## The crew

pub data Hand { client: TestClient, id: Text }

pub fn hire(name: Str, trade: Trade) -> Hand {
  (client, id) = invited(name, trade)
  Hand { client, id }
}

pub fn the_foreman() -> Hand {
  client = signed_in("foreman")
  Hand { id: id_of(client), client }
}

// ## Their calls
// A name that ends in -ing gives the call, for anyone to send, and the others send it as its owner.
// The half day is Monday morning, unless another is given.

pub fn job(title: JobTitle, shaft: Shaft, lowest: Floor, highest: Floor) -> Job {
  Job { title, shaft, lowest, highest }
}

pub fn Hand.booking(self, wanted: Job, shift: Shift = march(1)) -> ExportCall<()> {
  Server.places.book(shift, @id, wanted)
}

pub fn Hand.book(self, wanted: Job, shift: Shift = march(1)) {
  @client.send(@booking(wanted, shift))
}

pub fn Hand.book_all(self, wanted: Job, picked: [Shift]) {
  @client.send(Server.runs.book(picked, @id, wanted))
}

pub fn Hand.withdraw(self, shift: Shift = march(1)) {
  @client.send(Server.places.withdraw(@place(shift), @companions([shift])))
}

pub fn Hand.withdraw_all(self, picked: [Shift]) {
  @client.send(Server.runs.withdraw(@places(picked), @companions(picked)))
}

pub fn Hand.moving(self, wanted: Job, shift: Shift = march(1)) -> ExportCall<()> {
  Server.places.change(shift, @id, Seen.of(some(@entry(shift).place.job)), wanted)
}

// The call that marks their job as overhead work.
pub fn Hand.marking(self, shift: Shift = march(1)) -> ExportCall<()> {
  Server.places.set_overhead(@place(shift), true)
}

// The call that a mechanic makes to accompany them.
pub fn Hand.escorting(self, shift: Shift = march(1)) -> ExportCall<()> {
  Server.escorts.accompany(@place(shift))
}

pub fn Hand.handing_to(self, stand_in: Hand, shift: Shift = march(1)) -> ExportCall<()> {
  Server.handovers.hand_over(@place(shift), stand_in.id, @companions([shift]))
}

pub fn setting(shaft: Shaft, was: Headcount, now: Headcount) -> ExportCall<Headcount> {
  Server.site_setup.set_headcount(shaft, Edit<Headcount>.of(was, now))
}

pub fn Hand.dismiss(self, notice: ShownNotice) {
  @client.send(Server.notices.dismiss(Seen.of(notice)))
}

// Returns why the server refuses this call, and checks that it left the roster alone.
pub fn Hand.refusal(self, call: ExportCall<()>) -> Text {
  before = @entries()
  @client.send(call) catch refused {
    expect @entries() == before
    return refused.message
  }

  "It wasn't refused."
}

// The same for a step over several half days, whose refusal has a line for each.
pub fn Hand.refusals(self, call: ExportCall<()>) -> List<Text> {
  before = @all_coming()
  @client.send(call) catch refused {
    expect @all_coming() == before
    return refusals.listed_in(refused).map(it => "{it.shift.short_text()}: {it.reason}")
  }

  ["It wasn't refused."]
}

// ## What they see

// Everyone on the roster, shaft by shaft and from the top down.
pub fn Hand.entries(self, shift: Shift = march(1)) -> List<Entry> {
  @client.send(Server.roster.half_day(shift)).shafts.flat_map(it => it.entries)
}

pub fn Hand.entry(self, shift: Shift = march(1)) -> Entry {
  @entries(shift).first_where(it => it.is_mine) else panic("they have no place")
}

// Everyone's places in the half days that haven't ended.
pub fn Hand.all_coming(self) -> List<Entry> { @client.send(Server.roster.coming()) }

// Their own.
pub fn Hand.coming(self) -> List<Entry> { @all_coming().filter(it => it.is_mine) }

pub fn Hand.place(self, shift: Shift = march(1)) -> Seen<Place> { Seen.of(@entry(shift).place) }

// Their places in these half days, as they'd be picked for a step.
pub fn Hand.places(self, picked: [Shift]) -> List<Place> {
  picked.map(shift => @entry(shift).place)
}

// The ids of their guests and their mechanics in these half days, whom a warning would name.
pub fn Hand.companions(self, picked: [Shift] = [march(1)]) -> List<Text> {
  picked.map(shift => @entry(shift)).flat_map(entry => {
    if entry.escort is some(escort) { [escort.id] } else { entry.guests.map(guest => guest.id) }
  })
}

// The coming half days in which their job is marked.
pub fn Hand.marked(self) -> List<Shift> {
  @coming().filter(it => it.place.is_overhead).map(it => it.place.shift)
}

pub fn is_one_run(hand: Hand, half_days: [Shift]) -> Bool {
  run = hand.entry(half_days[0]).place.run else return false
  hand.coming().filter(it => it.place.run == run).map(it => it.place.shift) == half_days
}

// Whom a run's offer would move up, when, and where to.
pub fn moves_in(shown: [Offer]) -> List<Text> {
  shown.flat_map(
    part => part.moves.map(it => "{it.from.place.shift.short_text()}: {it.name}, {it.new_floors}")
  )
}

pub fn Hand.notices(self) -> List<ShownNotice> { @client.send(Server.notices.mine()) }

// Just the news that each of their notices begins with.
pub fn Hand.news(self) -> List<Text> { @notices().map(notice => notice.text) }

// All that each of their notices says.
pub fn Hand.told(self) -> List<Text> {
  @notices().map(notice => {
    ([notice.text, notice.whereabouts else ""] + notice.details.map(it => it.text)).join(" ").trim()
  })
}

// Opens the panel of the place that shows this name or title. With no half day, that's on the first
// screen.
pub fn look_at(viewer: Hand, words: Str, shift: Shift? = none) -> BrowserTab {
  tab = viewer.client.open_tab(shift.map(it => "/?day={it.day}&half={it.half.name}") else "/")
  tab.click(css(".note .person", showing: words))
  tab
}
