# Reviews

## 2027-01-08, after handovers (b522da6)
Two bugs, both in what people are told. None was found in who holds a place, or in who is confirmed. Below, Mia, Max and Meg are mechanics, Wes and Will are welders, and Eli is an electrician. It's Monday morning in Shaft A, unless it says otherwise.

### What was tried
- **The built server:** a visitor and a member handing over, a repeated request, a run of 56 half days, odd titles, floors and dates, and a restart after a kill. In 60 races of two handovers and two claims beneath, exactly one handover won each time. In about 4,800 random steps from four callers at once, nobody was confirmed beneath overhead work or without a mechanic, no shaft was overfull, and nothing panicked.
- **The page,** in scenes and in Chromium at 390 by 844: runs of 40 half days, long titles and ones that look like HTML, and a lost, late or offline handover. Also a dialog that's open while noon passes, the session ends, the crew list changes or a mechanic signs up, and a page left open overnight. Nothing was tried on a touch screen.
- **Rules that meet:** handovers with kept marks, guests, escort duties, the sample and the clock.

### Bugs
**1. A run is handed over with no warning that it ends an accompanying, if that began after the choice was opened.**
- Input: Mia has a run of "Rails" on 1–6 for the five mornings, and Wes has a run of "Welding" on 2–3, in pencil. The foreman opens "Hand over run…" on Mia's, and chooses Max. Mia then signs up for all five of Wes's. A minute later, when the drawing behind the dialog already says "With Mia", he presses "Hand over 5 half days".
- Right answer: he's told that Wes will go back to pencil before it's saved. NOTES.md says "The foreman is warned of both first", and the dialog for one place does warn him in the same situation.
- What it did: showed no warning, and saved. All five of Wes's confirmed mornings went back to pencil, and the foreman was told nothing afterward. Wes got his notice.
- The other warning is missed too. If the choice is to hand Wes's run to Will, and Mia signs up meanwhile, Will gets five mornings in pencil and Mia accompanies nobody. "Withdraw run…" on Mia's run also leaves out its warning.

**2. A withdrawal in another shaft sends someone in pencil a notice, and wipes out the one that they hadn't read.**
- Input, in this order: Meg claims "Doors" on floor 1 of Shaft B. Eli claims "Wiring" on 2–3. Mia claims "Hoisting" on floor 9, and Max claims "Rigging" on floor 9. The foreman marks both, and then changes Eli's title to "Sump pump feed". Eli's notice says "The foreman changed your place to “Sump pump feed”…". Meg withdraws.
- Right answer: Eli still has that notice, since nothing in Shaft A has changed. NOTES.md says that people get a notice when someone else changes their place, and README.md that one lasts until there's other news for that person.
- What it did: replaced it with "Your place can't be confirmed beneath Max's “Rigging” (Shaft A, floor 9)." Nothing now tells Eli that the foreman changed his job. If Eli has dismissed his notices, Meg's withdrawal gives him that one as fresh news.

### For the owner to decide
Each was seen, and follows from a rule or a gap that NOTES.md or README.md gives.
1. **A handover does disturb a mechanic's guests,** which is the open question in NOTES.md. Mia has "Escort duty" beside Wes, and the foreman hands it to Max. Wes goes back to pencil, and reads "Mia withdrew", which she didn't. Max reads that he has "Escort duty" and is confirmed, but he accompanies nobody, and his notice doesn't say that Wes is waiting for him. An "Escort duty" can be handed to an electrician too.
2. **A stand-in's kept mark can close the floors of a guest who was confirmed.** Max has withdrawn a marked job in Shaft B. Mia has "Rails" on 1–6, unmarked, and accompanies Wes on 2–3. Handing "Rails" to Max is accepted and marks it, so nobody can sign up for Wes. The foreman's only warning is that Wes "will go back to pencil, until a mechanic signs up again", and Max's notice doesn't mention the mark. The ticket's case 6, where the person beneath is a mechanic, is refused.
3. **The clock can be used to change a half day that has ended, and nobody sees a notice.** At 17:00 UTC, the foreman set the clock to Pacific/Honolulu, handed Mia's morning to Max, and set it back. The roster then shows Max in the shaft that morning. That matters if it's ever a record of who was there.
4. **The upgrade from the first release moves people up without a notice,** as README.md warns. Its test store opens with them moved, so someone who goes by memory would be beneath overhead work.

### Also noticed
- Anyone can take a colleague's name, and the list of stand-ins shows names alone. With a mechanic and a welder both called Zed, it offers "Zed" twice.
- After Mia's marked "Hoisting" goes to Max, an unread notice of Eli's, in pencil beneath, says both that he's beneath Mia's "Hoisting" and that he's beneath Max's.
