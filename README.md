# Who Is in the Shaft

This is a site roster for the four elevator shafts of the half-built Corliss Tower. Installers and other trades sign in, and each claims a *place*, which is a span of floors in one shaft for a morning or an afternoon. The roster is drawn as a cutaway that shows who would be working above whom. The foreman lets people onto the crew, and sets each shaft's headcount.

- **Pencil.** An elevator mechanic's place is confirmed at once. Anyone else's is only pencilled in, until a mechanic signs up to accompany them as a *guest*. If that mechanic withdraws, the guest goes back to pencil and is told why.
- **A mark.** The foreman marks a job that could drop something as overhead work. That closes the floors below the job's highest, and nobody is ever confirmed beneath it.
- **A run.** Half days that are claimed together are a run. Any choice of them can then be changed, accompanied, marked, handed over or withdrawn in one step.
- **A handover.** If someone is off sick, the foreman hands their place to a stand-in. The job keeps its floors and its mark, and is never free for anyone else to take.

[NOTES.md](NOTES.md) has the finer rules.

## Trying it
You need Stet, and Node 22.15 or later. Start the server from this folder:

    ADMIN_EMAIL=you@example.com ADMIN_PASSWORD=choose-a-long-one stet run --watch

1. Open http://127.0.0.1:8081, and sign in with that address and password. You are the foreman, who is also a mechanic.
2. Open the same address in a private window, and press **Create an account**. Enter wes@example.com, the name Wes and a long password, and press **Join**. No mail is sent, so copy the code that the server prints in its terminal, and press **Join** again.
3. As the foreman, open **Crew**, choose Welder as Wes's trade, and press **Let in**.
4. As Wes, press **Claim a place**. Choose Shaft A, from floor 4 up to 5, enter the job "Welding", and press **Claim it**. His place says "Pencilled in until a mechanic signs up."
5. As the foreman, open **Roster**, press Wes's name in the drawing, and press **Mark overhead**. Shaft A now says "Closed below 5".
6. Press **Accompany**, which gives you a place beside him on floor 5. Wes's place now says "Confirmed, with Foreman accompanying."
7. In the private window, press **Sign out**. Repeat steps 2 and 3 for Eli, at eli@example.com, and let him in as an Electrician.
8. As Eli, claim Shaft A from floor 2 up to 3 for "Wiring". The claim is refused, with "Those floors are closed by overhead work: Wes's “Welding” (Shaft A, floors 4–5)." If he claims floor 5 instead, he's pencilled in.

Before a real crew uses it, set the site's clock under **Site**, since it starts as UTC. While the roster is empty, that screen can also load a sample crew to look at.

## Working on it

    stet prove            # proves the rules
    stet test --scripts   # runs the tests, a few of which need Chromium

Start reading at src/state.stet and src/safety.stet, which have the rules, and src/saving.stet, which every booking goes through. The drawing starts in site/src/cutaway.stet. [AGENTS.md](AGENTS.md) says what to keep to when you change something.

## What's proved, and what's only tested
What's proved holds for every request that the server can get. Most of the tests run the real server and page. Two of them take thousands of random steps, and compare what's accepted, the refusals, the roster and the notices with a plain model of the rules.

**Overhead work.** It's proved that nobody is confirmed beneath someone else's overhead work. Only the foreman sets or clears a mark, and someone who withdraws a marked job keeps the mark for their next place in that half day. When the foreman accepts an offer to move people up, the job that he saw is marked, and only those whom the offer listed are moved.

It's only tested that closed floors can't be claimed in pencil, and that a mark stays when it's the foreman who claims, changes or withdraws the place. So are which job a refusal names, when there's an offer and what it shows, and the marks that the claim form promises.

**Headcounts.** It's proved that no booking takes a shaft over its headcount, so two people can't both get the last place. Neither a lower headcount nor a change of clock can leave a coming half day with too many people, or with people in a shaft that has neither a mechanic nor a place for one.

That no *booking* takes the place that's kept for a mechanic isn't proved. It's tested, and checked before every change is saved.

**Mechanics and their guests.** It's proved that only a mechanic is confirmed alone. A guest's mechanic is in the same shaft, on floors that include theirs, or their highest if it's overhead work. A mechanic accompanies two people at most, and nobody but the foreman can sign up a mechanic other than themselves. When a mechanic's place goes, their guests who are still on site keep their places, in pencil. A place that goes back to pencil records the true reason. A request to withdraw or hand over a place or a run only sends back guests whom it lists as warned of.

It's only tested that the page lists just those whom its warning has named, and that the crew list warns too. So are that the foreman only signs others up for the sample, and the reason on a place that starts in pencil.

**Handovers.** It's proved that only the foreman hands a place over, and that the stand-in had no place that half day. The stand-in gets the job that the foreman saw, which is marked just if it was before or they had kept a mark. The old holder keeps neither a place nor a mark, and every closed floor stays closed. Nobody else's place changes, except that the old holder's guests go back to pencil.

Which handovers are refused is only tested.

**Runs.** It's proved that a step is saved in every picked half day or in none, and changes no other half day's places or notices. Each picked half day then has what was asked for, and the rules above hold in each. Places that are claimed or handed over together are in one run, and a changed place stays in its run.

It's only tested that a step is accepted whenever it would be in each half day alone, and that it does nothing more than it would there. So are which half days a refusal lists, that two runs are never taken for one, and that a sign-up's escort duties are a run.

**Notices.** It's proved that when a mechanic's place goes, a notice that names them, and any stand-in, is saved for each guest but whoever made the change.

Every other notice is only tested, as are how long one lasts, and how it's grouped and shown.

**Who may do and see what.** It's proved that only the foreman can make, change or remove someone else's booking, and that all anyone else can do to it is start or stop accompanying it. Only he sets headcounts and the clock, and gives out trades. A coming place always belongs to someone who is on site, and is still a mechanic if they hold it as one. Someone who isn't on site gets the same replies from the five queries that show bookings, whatever is booked, though that says nothing of how long a reply takes.

Who counts as the foreman is only tested. So is the rest of who can see what, including that only he sees email addresses, and that a notice is private.

**Time.** It's proved that the places in a half day that has ended by the site's clock can't be changed, though the foreman can reopen one by setting that clock back. A half day that has had a booking is never refused as too early or too late until it has ended.

Working out which half days have ended, and that places open four weeks ahead, is only tested. The machine's clock is trusted not to run backward.

**Old data.** It's proved that upgrading a half day that the first release allowed leaves nobody confirmed beneath overhead work, and every guest with their mechanic. It only raises the lowest floor of those who were confirmed beneath. Most other rules judge a change, and let off a fault that was there already. So a start only checks another release's data for overhead work, for each mechanic being with their guests, and for the limit of two.

That the stores of three earlier releases open is tested.

**Everything else is only tested.** That includes that a request is accepted whenever the rules allow it, each shaft's usual headcount, races, stale screens, lost replies and restarts, and all that the page shows. Phones were tested by their width, and nothing was tried on a touch screen.

## Putting it online
Stet's pages are experimental, and `stet doc KNOWN.pages` lists their known bugs.

For a hosting service, run `stet release --verify --target x86_64-linux-gnu` and then `stet deploy docker`, which adds a Dockerfile and out/backup. Ship everything in out/, and give it these settings. `stet doc DEPLOY BACKUPS` has the rest.
- HOST=0.0.0.0 serves other machines, and PORT is 8080 by default. HOSTS lists the names that people call it by, separated by commas, such as notes.example.com or a router's nas.lan or nas.fritz.box. The server refuses any other, apart from an address or a local name such as localhost.
- STET_BEHIND_PROXY=https says that a proxy in front of it handles TLS. With no proxy, as on a local network, set it to `none`. Passwords and cookies then travel unencrypted.
- DATA is the folder that it saves in, which has to be on a disk that lasts. After the first start, set DATA_THERE=1, so that it won't start empty if that disk is missing. Back it up with `out/backup --from FOLDER --to NEW_FOLDER`, and never with cp.
- ADMIN_EMAIL and ADMIN_PASSWORD add a foreman. Use an address that's yours, since its mail can reset the password. If no foreman can sign in, a new address adds another. A foreman can appoint others, and any of them can demote or remove the rest.
- SMTP is the mail relay's HOST:PORT, and SMTP_LOGIN is user:password@HOST if it needs a login. MAIL_FROM is the sender's address, and SITE_URL is where a mail's links lead.

## Opening data from an earlier release
Data from any earlier release opens. Take a backup before you upgrade, since going back to an earlier release needs one.

- The first releases let a mechanic and their guest share all the floors of an overhead job. In each such pair, even in a half day that has ended, whoever is beneath is moved up to the job's highest floor. They keep their title, escort and guests, and pencilled places aren't moved. **They get no notice,** so tell the crew to look at the roster.
- Places that were saved before there were runs are in none, and their notices show one by one.
- A guest who was sent back to pencil by an earlier release's handover still reads that their mechanic withdrew.

## Stet's parts
The page uses the starter's look, data_table, dialog, toasts, tabs, menus, tooltips, combobox and relative_time. It leaves out these others:
- It has no zoomable, since a drag on the drawing picks floors. On a phone, the shafts scroll sideways at full size.
- The panel isn't dialog's Sheet or panes, since it has one width, and the drawing has to stay usable beside it.
- Floors are picked from two lists and not a range_slider, since they have to be exact, and don't run from left to right.
- Runs aren't data_table's groups, since most rows belong to none, and a run's row needs every column.
- Half days aren't picked by data_table's selection or combobox's MultiSelect, since a claim's are a week's grid, and a step's are a short list that needs no search.
- A stand-in isn't picked by combobox, since the crew is a short list, and a phone has its own picker for that.
- It has no shortcuts, since there are few commands, and the crew are mostly on phones.
