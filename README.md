# Who Is in the Shaft

A site roster for the four elevator shafts of the half-built Corliss Tower. People claim a half day and a span of floors on a cutaway drawing, which shows who would be working above whom. The foreman sets headcounts and marks overhead work, moving the gang up to its highest floor if need be, and mechanics sign up to accompany everyone else. If someone's off sick, the foreman hands their place to a stand-in. Half days that are claimed together are a run, which can be changed, accompanied, marked, handed over or withdrawn in one step. [NOTES.md](NOTES.md) has the rules.

## Starting it

    ADMIN_EMAIL=you@example.com ADMIN_PASSWORD=choose-a-long-one stet run --watch

Open http://127.0.0.1:8081, and sign in with those as the foreman. Under **Site**, set the clock, and load the sample crew if you'd like to look around. Others create an account, and you let them in under **Crew**. `stet run` prints the mail with their codes, and needs Node 22.15 or later. The server also starts with no settings, but then has no foreman to let anyone in.

    stet prove            # proves the rules
    stet test --scripts   # runs the tests, a few of which need Chromium

Start reading at src/state.stet and src/safety.stet, which have the rules, and src/saving.stet, which every booking goes through. src/runs.stet and src/steps.stet take a step in several half days at once. src/access.stet says who may do what. The drawing starts in site/src/cutaway.stet.

## What's proved
These hold for every change that the server can make, and are also checked before each is saved:
- Nobody is confirmed beneath someone else's overhead work, with no exception.
- No booking or move takes a shaft over its headcount. No headcount falls below what a coming half day has, or to where a shaft with people in it has neither a mechanic nor a place for one. The clock can't reopen a half day that's like either.
- A coming place always belongs to someone who is on site, and one that needs no escort belongs to someone who is still a mechanic.
- Whoever is accompanied has their mechanic in the same shaft, on floors that include theirs, or their highest if it's overhead work.
- A mechanic accompanies two people at most.
- Nobody but the foreman can make a mechanic someone's escort without that mechanic signing up. That the foreman only does so for the sample is only tested.
- When a mechanic's place goes, those who relied on it keep theirs, in pencil, unless they're taken off the site in the same change. A notice that names the mechanic, and any stand-in, is saved for each, apart from whoever made the change. Showing it is only tested.
- A place that goes back to pencil names the mechanic that it had, and records truly whether their place was withdrawn, it was handed over and to whom, they stopped, or they no longer have its floors. It reads as "withdrew" even if it was the foreman who removed the place.
- Only the foreman can make, change or remove someone else's booking. All that anyone else can do to it is start or stop accompanying it.
- Only the foreman sets or clears an overhead mark. Someone who withdraws a marked job keeps the mark for that half day, and their next place has it. That a mark also stays when it's the foreman who claims, changes or withdraws the place is only tested.
- Only the foreman sets headcounts and the clock, and gives out trades.
- The places in a half day that has ended by the site's clock can't be changed, though they're shown with today's names, trades and headcounts. The foreman can still reopen one by setting that clock back. Working out which have ended is only tested.

Those proofs stop here:
- Which half days are coming, and each shaft's usual headcount, are worked out by the same code for the rules as for the routes. That code is only tested, as is who counts as the foreman. The machine's clock is trusted not to run backward.
- The reason on a brand new pencilled place is only tested, since the sample starts one with a made-up reason.
- Most rules judge a change, and let off a fault that was there already. On data that another release saved, a start only checks overhead work, that each mechanic is with their guests, and the limit of two.

Of a single half day, it's also proved that:
- Once it has had a booking, it's never refused as too early or too late until it has ended.
- The final check before it's saved refuses only if someone would be confirmed beneath overhead work, or a shaft would go over its headcount. When it finds one job beneath another, that's true. That the earlier checks don't refuse too much is only tested.
- Taking a person off it sends just those who relied on them back to pencil, with the reason, and puts nobody beneath overhead work.

When the foreman accepts an offer to move people up, it's proved that the job he saw is marked, and that no other place changes unless it was confirmed and the offer listed it as it stood. Such a place then starts at the job's highest floor, and keeps its top floor, title and escort.

When a place or a run is withdrawn or handed over, it's proved that only guests whom the request listed as warned of go back to pencil. For a handover, it also listed any mechanic who was accompanying the job. That the page lists only those it has named in a warning is only tested, and so is the crew list's warning, which names nobody.

When a place is handed over, alone or with others of its run, it's proved that:
- The foreman did it, and the stand-in had no place that half day.
- The stand-in has the job that the foreman saw, with its title, shaft and floors. It's marked if it was before or the stand-in had kept a mark, and not otherwise. The old holder has neither a place nor a mark.
- Every floor that was beneath overhead work still is. It's one change, so there's no moment between.
- Nobody else's place or mark changes, except that the old holder's guests go back to pencil, with a reason that names the two. No mechanic is signed up for anyone.
- Places that go together are all in one run, and one that goes alone is in none.

For a step over several half days, it's proved that:
- It's saved in every picked half day or in none, and changes no other half day's places or notices. A refusal changes nothing.
- Once it's saved, every picked half day has what was asked for: the place is claimed, changed, withdrawn, handed over, accompanied, no longer accompanied, marked or unmarked. An accepted offer moves only those who were listed, in each. All the rules above hold too.
- Places that are claimed together are all in one run, and one that's claimed alone is in none. A changed place stays in its run.
- The half days don't affect each other. Each is worked out by itself, and if none is refused, all are saved as they were worked out.

For runs, these are only tested:
- A step is accepted whenever it would be in each of its half days alone. The first checks, on who is asking and on whether the picks are of one run, aren't proved to let it through.
- Beyond what's listed above, a step does in each half day just what it would do to that one place.
- Two runs are never taken for one, and two or more escort duties from one sign-up are a run.

It's proved that upgrading a half day that the earlier rules allowed leaves nobody confirmed beneath overhead work, and every guest with their mechanic. It changes nothing but the lowest floor of those who were confirmed beneath.

Someone who isn't on site gets the same reply from the roster, the week, a run, someone's kept marks and the list of coming places, whatever is booked. That proof, in src/privacy.stet, covers just those five queries, and not their timing.

## What's only tested
- A request is accepted whenever the rules allow it, and does what was asked. That's compared with a plain model over random steps in three half days, in which the foreman also changes headcounts, trades and other people's places.
- Which half days a refusal lists, their order, and when a run gets an offer. A second set of random steps compares those with the model, along with which places are in which run.
- That a handover is refused just when the stand-in couldn't claim the place, or it's their own, has changed or has ended. Also that the two each get a notice naming the other, that a mechanic's also names the old holder's guests, and who else is told. The model checks the notices, and every refusal but those for a changed place or a stand-in who isn't on site.
- That one step's notices show as one, and what it says once.
- Which job a refusal names, and how the roster and notices word the reason for a pencil. The model checks those too.
- When there's an offer to move people up, the names and floors that it shows, that only the foreman gets one, and that accepting is refused just when it's out of date.
- That every notice shows its reader's place, and that it's confirmed or why it's in pencil. The model checks that after every step.
- That a store which an earlier release wrote opens. test/first_version, test/before_runs and test/no_kept_place each have one.
- That no booking takes the place that's kept for a mechanic, which is also checked before every change is saved.
- That closed floors can't be claimed in pencil, and that places open four weeks ahead.
- Notices other than those to a guest whose mechanic's place has gone, and that a notice lasts until there's other news for that person.
- That the claim form names just the half days that are then saved marked. That's tried for every mix of kept marks and picks in three half days.
- That a step which changes nothing in someone's shaft leaves their notice as it was. The model checks that after every step.
- That the sample leaves the foreman's headcounts alone.
- Races, stale screens, lost replies and a restart.
- The rest of who can see what, including that no reply gives away an email address, or whether someone else still has a notice. Notices are private rows too.
- Everything that the page shows, including which half days a choice offers, what's in view on a phone, and the warning on a run that's only partly marked. Dragging was tested with a mouse. Phones were tested by their width, and nothing was tried on a touch screen.

## Stet's parts
The page uses the starter's look, data_table, dialog, toasts, tabs, menus, tooltips, combobox and relative_time. It leaves these:
- zoomable, since a drag on the drawing picks floors. On a phone, the shafts scroll sideways at full size.
- dialog's Sheet and panes, since the panel has one width, and the drawing has to stay usable beside it.
- range_slider, since two lists name exact floors, and floors don't run from left to right.
- data_table's groups, for runs, since most rows belong to none, and a run's row needs every column. Its selection and combobox's MultiSelect, for half days, since a claim's are a week's grid, and a step's are a short list that needs no search.
- combobox, for a stand-in, since it's the same short list of the crew as the claim form's, and a phone has its own picker for that.
- shortcuts, since there are few commands, and the crew are mostly on phones.

## Data from an earlier release
Earlier releases let a mechanic and their guest share all the floors of an overhead job. That data still opens. In each such pair, in ended half days too, whoever is beneath is moved up to the job's highest floor, and keeps their title, escort and guests. **They get no notice,** so tell the crew to look at the roster. Pencilled places aren't moved. Going back to an earlier release takes a backup from before the upgrade.

Places that were saved before there were runs are in none, and their notices show one by one. A release from before runs won't start once anything has changed the roster, so take a backup first.

A guest who was sent back to pencil by an earlier release's handover still reads that their mechanic withdrew. Going back to such a release takes a backup too.

## Putting it online
Stet's pages are experimental, and `stet doc KNOWN.pages` lists their known bugs.

For a hosting service, run `stet release --verify --target x86_64-linux-gnu` and then `stet deploy docker`, which adds a Dockerfile and out/backup. Ship everything in out/, and give it these settings. `stet doc DEPLOY BACKUPS` has the rest.
- HOST=0.0.0.0 serves other machines, and PORT is 8080 by default. HOSTS lists the names that people call it by, separated by commas, such as notes.example.com or a router's nas.lan or nas.fritz.box. The server refuses any other, apart from an address or a local name such as localhost.
- STET_BEHIND_PROXY=https says that a proxy in front of it handles TLS. With no proxy, as on a local network, set it to `none`. Passwords and cookies then travel unencrypted.
- DATA is the folder that it saves in, which has to be on a disk that lasts. After the first start, set DATA_THERE=1, so that it won't start empty if that disk is missing. Back it up with `out/backup --from FOLDER --to NEW_FOLDER`, and never with cp.
- ADMIN_EMAIL and ADMIN_PASSWORD add a foreman. Use an address that's yours, since its mail can reset the password. If no foreman can sign in, a new address adds another. A foreman can appoint others, and any of them can demote or remove the rest.
- SMTP is the mail relay's HOST:PORT, and SMTP_LOGIN is user:password@HOST if it needs a login. MAIL_FROM is the sender's address, and SITE_URL is where a mail's links lead.
