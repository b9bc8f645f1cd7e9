# Reviews

## 2027-01-08, after handovers (b522da6)
Two bugs, both in what people are told. None was found in who holds a place, or in who is confirmed. Below, Mia, Max and Meg are mechanics, Wes and Will are welders, and Eli is an electrician. It's Monday morning in Shaft A, unless it says otherwise.

### What was tried
- **The built server:** a visitor and a member handing over, a repeated request, a run of 56 half days, odd titles, floors and dates, and a restart after a kill. In 60 races of two handovers and two claims beneath, exactly one handover won each time. In about 4,800 random steps from four callers at once, nobody was confirmed beneath overhead work or without a mechanic, no shaft was overfull, and nothing panicked.
- **The page,** in scenes and in Chromium at 390 by 844: runs of 40 half days, long titles and ones that look like HTML, and a lost, late or offline handover. Also a dialog that's open while noon passes, the session ends, the crew list changes or a mechanic signs up, and a page left open overnight. Nothing was tried on a touch screen.
- **Rules that meet:** handovers with kept marks, guests, escort duties, the sample and the clock.

### Bugs
**1. A run is handed over with no warning that it ends an accompanying, if that began after the choice was opened.**
- Input: Mia has a run of "Rails" on 1–6 for the five mornings, and Wes has a run of "Welding" on 2–3, in pencil. The foreman opens "Hand over run…" on Mia's, and chooses Max. Mia then signs up for all five of Wes's. A minute later, when the drawing behind the dialog already says "With Mia", he presses "Hand over 5 half days".
- Right answer: he's told that Wes will go back to pencil before it's saved. NOTES.md says "The foreman is warned of both first", and the dialog for one place does warn him in the same situation.
- What it did: showed no warning, and saved. All five of Wes's confirmed mornings went back to pencil, and the foreman was told nothing afterward. Wes got his notice.
- The other warning is missed too. If the choice is to hand Wes's run to Will, and Mia signs up meanwhile, Will gets five mornings in pencil and Mia accompanies nobody. "Withdraw run…" on Mia's run also leaves out its warning.

**2. A withdrawal in another shaft sends someone in pencil a notice, and wipes out the one that they hadn't read.**
- Input, in this order: Meg claims "Doors" on floor 1 of Shaft B. Eli claims "Wiring" on 2–3. Mia claims "Hoisting" on floor 9, and Max claims "Rigging" on floor 9. The foreman marks both, and then changes Eli's title to "Sump pump feed". Eli's notice says "The foreman changed your place to “Sump pump feed”…". Meg withdraws.
- Right answer: Eli still has that notice, since nothing in Shaft A has changed. NOTES.md says that people get a notice when someone else changes their place, and README.md that one lasts until there's other news for that person.
- What it did: replaced it with "Your place can't be confirmed beneath Max's “Rigging” (Shaft A, floor 9)." Nothing now tells Eli that the foreman changed his job. If Eli has dismissed his notices, Meg's withdrawal gives him that one as fresh news.

### For the owner to decide
Each was seen, and follows from a rule or a gap that NOTES.md or README.md gives.
1. **A handover does disturb a mechanic's guests,** which is the open question in NOTES.md. Mia has "Escort duty" beside Wes, and the foreman hands it to Max. Wes goes back to pencil, and reads "Mia withdrew", which she didn't. Max reads that he has "Escort duty" and is confirmed, but he accompanies nobody, and his notice doesn't say that Wes is waiting for him. An "Escort duty" can be handed to an electrician too.
2. **A stand-in's kept mark can close the floors of a guest who was confirmed.** Max has withdrawn a marked job in Shaft B. Mia has "Rails" on 1–6, unmarked, and accompanies Wes on 2–3. Handing "Rails" to Max is accepted and marks it, so nobody can sign up for Wes. The foreman's only warning is that Wes "will go back to pencil, until a mechanic signs up again", and Max's notice doesn't mention the mark. The ticket's case 6, where the person beneath is a mechanic, is refused.
3. **The clock can be used to change a half day that has ended, and nobody sees a notice.** At 17:00 UTC, the foreman set the clock to Pacific/Honolulu, handed Mia's morning to Max, and set it back. The roster then shows Max in the shaft that morning. That matters if it's ever a record of who was there.
4. **The upgrade from the first release moves people up without a notice,** as README.md warns. Its test store opens with them moved, so someone who goes by memory would be beneath overhead work.

### Also noticed
- Anyone can take a colleague's name, and the list of stand-ins shows names alone. With a mechanic and a welder both called Zed, it offers "Zed" twice.
- After Mia's marked "Hoisting" goes to Max, an unread notice of Eli's, in pencil beneath, says both that he's beneath Mia's "Hoisting" and that he's beneath Max's.

## 2027-01-08, where the first review didn't look (ff1ece7)
Two new bugs, and one more case of the first review's bug 1. The code hasn't changed, so that review's bugs still stand. The people and the half day are as above.

### What was tried
- **Chromium, with a mouse and with emulated touch,** from 320 to 1440 wide: tapping floors, drags that end outside the shaft, double presses, Back and reload with a form open, a place that changes under its form, odd addresses, and 45 seconds with the server down. No real phone was used.
- **Accounts and the site:** joining with an invited address, inviting someone who has an account or has left, two foremen demoting each other at once, a rename during "Take off the site", odd names, headcounts and time zones, and loading the sample twice.
- **The largest roster,** with 24 people in each of 58 half days. Listing its 1,392 places took 0.08 seconds, and a refusal listed all 58 half days.
- **The data:** a restart, and a handover in each earlier release's store. It rightly won't start on a file that's cut short, or on a folder that another server is using.
- **Not tried:** the machine's clock running backward, and README.md's Docker and backup steps, whose tools aren't here. `stet release` passed in a copy, but couldn't run `--verify`.

### Bugs
**1. The claim form says that a job will be marked overhead, and then saves it unmarked.**
- Input: Wes has "Welding" on 7–9, and it's marked. To put it off, he withdraws it, and presses "Claim a place" on the same screen. He enters the same job, presses "Pick more half days", picks Tuesday and Wednesday mornings, and unpicks Monday. Just above "Claim 2 half days", the form says "This takes the place of overhead work, so it'll be marked too unless the foreman clears that." He presses it.
- Right answer: the form doesn't promise a mark. NOTES.md says that a mark stays "for that half day", and he hasn't picked that one.
- What it did: saved both unmarked, and said only "Claimed 2 half days." With no half day marked, the run has no warning either. Mia was then confirmed on pit to floor 1 on Tuesday, beneath welding that Wes had been told would be marked.
- It's wrong the other way too. If Wes has kept marks on Tuesday and Wednesday, and claims "Measuring" on floor 6 of Shaft C for Monday to Wednesday from Monday's screen, the form has no warning. Those two days are marked, and close the floors beneath.

**2. Lowering a headcount takes away the place that's kept for a mechanic.**
- Input: Shaft D takes three. Wes claims "Welding" on 2–3 there, and Eli claims "Wiring" on 4–5, both in pencil. The foreman sets Shaft D's headcount to 2.
- Right answer: it's refused, naming that half day, or he's at least warned. NOTES.md says "The last place in a shaft with no mechanic is kept for a mechanic", and a claim or a handover that would leave the shaft like this is refused.
- What it did: said "Shaft D's headcount has been saved." Mia is still offered "Accompany" for both, but signing up and claiming are each refused with "Shaft D is full". So neither can be confirmed. A headcount covers four weeks, so the foreman may not know which half day it has blocked.

**3. "Withdraw" on one place also misses a guest who was signed up after it opened.** The first review saw this only for runs.
- Input: Mia has "Rails" on 1–6, and Wes has "Welding" on 2–3, in pencil. The foreman presses "Withdraw" on Mia's. Mia then signs up for Wes. When the panel behind already says "Accompanying Wes", he presses "Withdraw it".
- Right answer: he's told "Wes will go back to pencil" before it's saved, as he is if she signs up first.
- What it did: still said only "Someone else will be able to claim it", and saved. Wes went back to pencil.

### For the owner to decide
Each was seen, and follows from a rule in NOTES.md.
1. **Putting a marked job off to another half day loses its mark,** as in bug 1, and the foreman gets no notice.
2. **A change can unconfirm a guest with no warning, and changing back doesn't undo it.** The foreman changed Mia's run from 1–6 to 3–6, which put Wes, on 2–3, in pencil all week. Neither the dialog nor Mia's notice mentioned him. With Mia back on 1–6, he stays in pencil, and still reads "Mia's floors no longer include these".
3. **A guest can change to another job without their mechanic being told.** Mia, on 1–14, signed up for Eli's "Measuring" on floor 2. He made it "Live wiring" on 12–14, and stayed confirmed with her. She got no notice.
4. **A mechanic's kept mark goes onto their "Escort duty".** Mia withdraws a marked job in Shaft B. Signing up for Wes on 4–5 is then refused as beneath "Mia's “Escort duty”", which isn't on the roster. Signing up for Eli on floor 12 of Shaft C is accepted, and closes every floor below that.
5. **Undoing a slip in the crew menu costs someone all their places.** Choosing "Mechanic" for Eli takes one press, with no question. Putting him back to "Electrician" asks first, but then withdraws his whole run, which he had claimed as an electrician.
