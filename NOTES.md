# Notes

SPEC.md is the brief, and README.md says what pencil, a mark, a run and a handover are.

## Rules that always hold
Who may see and do what:
- A visitor, or someone who has joined and not been let in, sees nothing of the roster or the crew. Only the foreman sees email addresses, and a notice is only seen by the person it's for.
- Everyone on the crew sees the whole roster, and can claim, change and withdraw their own places. Only the foreman can do that to someone else's, or hand any place over.
- A mechanic can accompany someone, and stop accompanying them. Nobody else can sign them up.
- Only the foreman marks overhead work, moves people up, sets headcounts and the site's clock, lets people in, and says what their trade is.

The roster, which binds the foreman too:
- Nobody is ever confirmed beneath overhead work, with no exception, whichever booking came first.
- Moving, withdrawing or handing over a marked job never clears the mark, and the floors beneath stay closed throughout a handover. Nobody is told that a job will be marked when it's going to be saved unmarked.
- Moving people up and marking a job happens whole or not at all, and moves only those whom the foreman was shown.
- A refusal names the job in the way, and leaves every existing place alone.
- A shaft never has more people than its headcount, counting those in pencil, and one with no mechanic keeps its last place for a mechanic. No booking, lower headcount or change of clock can break either in a coming half day.
- Nobody has two places in the same half day.
- A coming place belongs to someone who is on site. If they hold it as a mechanic, they still are one.
- Apprentices and visiting trades are only confirmed while a mechanic accompanies them. That mechanic is in the same shaft, on floors that include all of theirs, or just the highest if theirs is overhead work, and has two guests at most.
- When a mechanic's place is withdrawn or handed over, their guests keep their places, go back to pencil, and see why. That never happens unless whoever confirmed it was warned.
- Someone else's booking that changes nothing in your shaft never gives you a notice, or takes one away.
- A half day that has ended by the site's clock can't be changed.
- A step over several half days happens in all that were picked or in none, and changes no other. In each, it does just what it would do there alone, and the same people may take it.

## Other rules
Half days and headcounts:
- A morning is 07:00 to 12:00 and an afternoon is 12:30 to 17:00, on any day of the week. Each can be claimed from four weeks ahead until it ends, and is then shown with today's names, trades and headcounts.
- Setting the clock back doesn't shut a half day that has had a booking. It's refused if it would reopen one that doesn't fit today's headcounts, or whose holders have since left or stopped being mechanics.
- A headcount is from 0, which shuts an empty shaft, to 6. A refusal to lower one names the earliest half day in the way, and says that a place is kept if the shaft has no mechanic then. It can always be raised, even if an earlier release left no place for a mechanic.

Overhead work:
- Beneath a job means below its highest floor, in the same shaft and half day. Those floors are closed to everyone but its holder, even for a claim in pencil, and even while the job itself is in pencil. They open when it's withdrawn.
- A job can be marked above someone who's only pencilled in. They keep their place, are told, and can't be confirmed until one of the two moves.
- A mark above someone confirmed is refused. If everyone confirmed beneath has the job's highest floor, the foreman is offered one step that moves them up and marks it, and the offer names each with their new floors. Otherwise the refusal names a job that lacks that floor.
- Moving up makes a confirmed place start at that floor. It keeps its top floor, title, escort and guests.
- Accepting an offer saves nothing, and says why, if someone else has been confirmed beneath, or if the job or a place in the offer has changed. That includes its title, its mark and who accompanies it.
- Someone who withdraws a marked job keeps the mark for that half day alone, and the roster lists them and says so. Any place that they get next in it, by a handover too, is marked, unless the foreman has cleared that. The claim form names just those picked half days, for whoever the claim is for.

Mechanics and guests:
- A mechanic who has no place yet gets an "Escort duty" beside their guest, if there's room. Beside overhead work, that's on its highest floor alone. They keep it if they stop accompanying.
- If a move, or clearing a mark, leaves a guest outside their mechanic's floors, they go back to pencil and see why.
- Guests read "Mia withdrew" even if it was the foreman who withdrew her place, or took her off the site. Nobody has come instead, so they need another mechanic either way. After a handover, they read whose place went to whom.
- The dialog for a withdrawal or a handover names the guests who'd go back to pencil in the picked half days, and a handover's names any mechanic who accompanies the job. It follows the roster. If it has to name someone whom it didn't when it opened, the next press saves nothing and says so, and they can confirm again.
- Someone who is taken off the site, or stops being a mechanic, loses their coming places in one step. For a mechanic, the crew list first warns that anyone relying on them goes back to pencil. Someone who becomes a mechanic keeps their places as they were, pencil included, until they claim them again.

Handovers:
- A place can go to anyone else on site, the foreman included. The stand-in gets its title too, and stands as they would after claiming it. The old holder keeps no mark.
- It's refused if the stand-in couldn't claim the place once it was free, in that claim's words, and with no offer to move people up. It's also refused if the place has changed since it was shown.
- Accompanying doesn't carry over, in either direction. A mechanic who was accompanying the old holder keeps their place.

Notices:
- People get a notice when someone else changes their place, closes or opens its floors, or parts them from a guest. If one step does several of those, they're told of the first. Nobody is told of their own step, and notices aren't mailed.
- Only the latest for each half day is shown, until it's dismissed, that half day ends, or the reader's own step changes their place or whom they accompany.
- If its reader has a place that half day, a notice also shows that place's shaft and floors as they are now, and that it's confirmed or why it's in pencil.
- The notices that one step sends a person show as one, with one "Got it". It says once what the half days share, then how they differ, and then lists them. Later news replaces only its own half day's part.
- After a handover, the old holder's and the stand-in's notices name each other, and the old holder's mechanic is told who has the job. A stand-in who is a mechanic is also told whom the old holder was accompanying, and in which half days. Someone in pencil beneath is only told if their floors weren't closed before.

Runs:
- One claim can pick any of the open half days, for one person and one job. The one that's on the screen starts picked, and one press adds a week's Monday to Friday.
- Two or more "Escort duty" places from one sign-up are a run too, and so are two or more places that are handed over together. Nothing else is. A place stays in its run until it's withdrawn or handed over, and claiming that half day again doesn't put it back.
- Stopping accompanying and clearing a mark work on a run too. A change gives all the picked half days the same title, shaft and floors.
- A step's choice lists each coming half day with its job and standing, and starts with all picked. It offers only those where the step has something to do, so a mechanic isn't offered one on closed floors. One press unpicks them all, and one picks them all.
- A picked half day is refused if it has ended, or if its place has another title, shaft, floors or mark since the choice was opened, or has gone, even if it was claimed again. The refusal lists each refused half day, earliest first, with its reason, and one press unpicks them.
- If marking is refused only where people can move up, the foreman gets one offer, which names each person with their half days and new floors. Otherwise the refusal lists just the half days that moving up wouldn't cure. The offer is out of date if any picked half day's is, even one where nobody was to move.

The page:
- A place's panel shows its run's coming half days, and how each stands. A run that's marked in only some of them shows everyone a warning that names the others, there and in Coming up.
- Coming up gives a run one row, which opens to show its half days, and its tabs count rows. A run is under In pencil if any of its half days is. It opens on Everyone for the foreman.
- On a narrow screen, the claim form brings its shaft and floors into view. In a run's choice, the button that confirms stays in view, and so does any warning, unless the screen is too short.
- The sample crew can only be loaded while no coming place is claimed, and no headcount is below its usual one. They can't sign in. Their welder has a run.
