# Notes

## Rules that always hold
Who may see and do what:
- A visitor, or someone who has joined and not been let in, sees nothing of the roster or the crew.
- Everyone on the crew sees the whole roster, and can claim, change and withdraw their own places.
- A mechanic can also accompany someone, and stop accompanying them. Nobody else can sign them up.
- Only the foreman can make, change or remove someone else's booking.
- Only the foreman can hand a place over. Nobody else can, even if it's their own.
- Only the foreman marks overhead work, sets headcounts and the site's clock, lets people in, and says what their trade is. Nobody else can make themselves a mechanic.
- Only the foreman sees email addresses. A notice is only seen by the person it's for.

The roster, which binds the foreman too:
- Nobody is ever confirmed beneath overhead work, with no exception, whichever booking came first.
- Moving people up and marking a job happens whole or not at all. Only the foreman can do it, and it moves only those he was shown.
- Moving or withdrawing a marked job never clears the mark.
- Nobody is told that a job will be marked when it's going to be saved unmarked.
- The floors beneath a marked job stay closed throughout a handover.
- A refusal names the job in the way, and leaves every existing place alone.
- A shaft never takes more people than its headcount, so two people can't both get the last place.
- A headcount never falls below what a coming half day already has, or takes away the place that's kept for a mechanic.
- Nobody has two places in the same half day.
- A coming place belongs to someone who is on site. If they hold it as a mechanic, they still are one.
- Apprentices and visiting trades are only confirmed while a mechanic accompanies them. That mechanic is in the same shaft, on floors that include all of theirs, or just the highest if theirs is overhead work.
- A mechanic accompanies at most two people at once.
- When a mechanic withdraws, those relying on them keep their places, go back to pencil, and see why.
- A withdrawal or a handover never sends a guest back to pencil unless whoever confirmed it was warned.
- Someone else's booking that changes nothing in your shaft never gives you a notice, or takes one away.
- A half day that has ended by the site's clock can't be changed.
- A step over several half days, such as a handover, happens in all that were picked or in none, and changes no other half day.
- In each half day, it does just what that step would do there alone, and the same people may take it.

## Other rules
- A morning is 07:00 to 12:00 and an afternoon is 12:30 to 17:00, on any day of the week, by the site's clock. That's UTC until the foreman sets it.
- A half day can be claimed from four weeks ahead until it ends. Once it has had a booking, setting the clock back doesn't shut it again.
- Setting the clock back may reopen a half day that had ended, if it still fits the site. It's refused if that half day is over one of today's headcounts, would have no place for a mechanic in a shaft that needs one, or has a place whose holder has since left or stopped being a mechanic.
- An ended half day shows today's names, trades and headcounts.
- A headcount is from 0, which shuts the shaft, to 6.
- A pencilled place counts toward the headcount. The last place in a shaft with no mechanic is kept for a mechanic.
- A refused headcount names the earliest half day in the way, and says that a place is kept if the shaft has no mechanic then. An empty shaft can be shut. A headcount can always be raised, even if an earlier release left no place for a mechanic.
- Beneath a job means below its highest floor, in the same shaft and half day. Working level with that floor is allowed.
- A job can be marked above someone who's only pencilled in. They keep their place, are told, and can't be confirmed until one of the two moves.
- A mark above someone confirmed is refused. If everyone confirmed beneath has the job's highest floor, the foreman is offered one step that moves them up and marks it, and the offer names each with their new floors. Otherwise there's no offer, and the refusal names a job that lacks that floor.
- Moving up makes a place start at that floor. It keeps its top floor, title, escort and guests, and its holder gets a notice, unless that's the foreman who accepted. Pencilled places aren't moved.
- Accepting an offer saves nothing, and says why, if someone else has been confirmed beneath, or if the job or a place in the offer has changed. That includes its title, its mark and who accompanies it.
- A mark stays with its holder for that half day, so any place that they get next in it is marked too, until the foreman clears it. It passes to no other half day, and to nobody else except with the job in a handover.
- The claim form names just those picked half days that will be marked unless the foreman clears that, for whoever the claim is for. If there are none, it promises nothing.
- Overhead work closes the floors beneath it even while it's only pencilled in, and opens them when it's withdrawn. The roster then lists its holder as still marked, and says that it's for that half day.
- Every floor below an overhead job's highest is closed to everyone but its holder, and can't be claimed even in pencil. Helpers work from the highest floor.
- A mechanic who has no place yet gets one beside the person they accompany, if there's room. Beside overhead work, that's on its highest floor alone. They keep it if they stop accompanying.
- Guests read "Mia withdrew" even if it was the foreman who withdrew her place, or took her off the site. Nobody has come instead, so they need another mechanic either way.
- If a move, or clearing a mark, leaves someone outside their mechanic's floors, they go back to pencil and see why.
- The dialog for a withdrawal or a handover names the guests who'd go back to pencil in the picked half days, and a handover's names any mechanic who accompanies the job. It follows the roster. If it has to name someone whom it didn't when it opened, the next press saves nothing and says so, and they can confirm again.
- Someone who is taken off the site, or stops being a mechanic, loses their coming places. For a mechanic, the foreman is first warned that anyone relying on them goes back to pencil. Someone who becomes a mechanic keeps theirs as they were, pencil included, until they withdraw and claim them again.
- The sample crew can only be loaded while no coming place is claimed, and no headcount is below its usual one. They can't sign in. Their welder has a run.
- People get a notice when someone else changes their place. Only the latest for each half day is shown, until it's dismissed, that half day ends, or they change their own place or whom they accompany. Notices aren't mailed.
- Whatever a notice is about, if its reader has a place that half day, it also shows that place's shaft and floors as they are now, and that it's confirmed or why it's in pencil.
- The notices that one step sends a person show as one, with one "Got it". It says once what the half days share, then how they differ, and then lists them. News always comes before its dates. Later news replaces only its own half day's part. Taking someone off the site is one step too.

Runs:
- One claim can pick any of the open half days, for one person and one job. The one that's on the screen starts picked, and one press adds those of a week's Monday to Friday.
- Two or more places that are claimed together are a run, and so are two or more "Escort duty" places from one sign-up, and two or more places that are handed over together. Nothing else is, including whatever an earlier release saved.
- A place stays in its run until it's withdrawn or handed over, and claiming that half day again doesn't put it back.
- Changing, withdrawing, handing over, accompanying, stopping, marking and clearing a mark can each be done to one place, or to any choice of its run's coming half days. A change gives them all the same title, shaft and floors.
- The choice lists each half day with its job and standing, and starts with all picked. It offers only those where the step has something to do, so a mechanic isn't offered one on closed floors.
- One press unpicks all of the choice's half days, and one picks them all. The button that confirms stays in view. So does any warning of who goes back to pencil, unless the screen is too short.
- If any picked half day is refused, nothing is saved and nobody is told. The refusal lists each such half day, earliest first, with its reason, and one press unpicks them.
- A picked half day is refused if it has ended, or if its place has gone or has another title, shaft, floors or mark since the choice was opened. A place that was withdrawn and claimed again has gone.
- If marking is refused only where people can move up, the foreman gets one offer for all the picked half days, which names each person with their half days and new floors. Otherwise the refusal lists just those that moving up wouldn't cure.
- Accepting saves nothing if the offer is out of date in any picked half day, even one where nobody was to move.
- A place's panel shows its run's coming half days, and how each stands.
- Coming up gives a run one row, which opens to show its half days, and its tabs count rows. A run is under In pencil if any of them is. It opens on Everyone for the foreman.
- A run that's marked in only some of its coming half days shows everyone a warning that names the others, in its row and its panels.
- On a narrow screen, the claim form brings its shaft and floors into view.

Handovers:
- The foreman can hand a place to anyone else on site, himself included. It keeps its title, shaft, floors and mark, and the stand-in stands as they would after claiming it.
- The old holder keeps no mark. One that the stand-in has kept for that half day marks the job.
- It's refused if the stand-in couldn't claim the place once it was free, in that claim's words. So the last place is still kept for a mechanic, and there's no offer to move people up. It's also refused if the place has changed since it was shown.
- The old holder and the stand-in each get one notice, which names the other, unless they're the foreman who did it.
- Accompanying doesn't carry over, since only a mechanic can sign themselves up. The old holder's guests go back to pencil, and their places and notices say whose place was handed over to whom. A reason that an earlier release saved stays as it is.
- A stand-in who is a mechanic is told, in their one notice, whom the old holder was accompanying and in which half days.
- A mechanic who was accompanying the old holder keeps their place, and is told who has the job now. A stand-in for someone who was accompanied starts in pencil, unless they're a mechanic.
- Nobody else's place changes. Nobody else gets a notice either, unless the stand-in's kept mark closes floors on which they're pencilled in.
