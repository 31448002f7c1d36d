# Notes

## Rules that must always hold
1. No booking of a viewing or a spell takes a work past its yearly allowance. Nor does a rescheduling, a correction, or a change of allowance.
2. Research viewings and spells together never draw on the custodians' portion.
3. The light counted against a work's year is exactly that of its viewings, and of its spells' days in that year: brightness multiplied by time.
4. Once a viewing has begun, only a conservator can change it. So only a conservator can correct a finished one.
5. Researchers can't see who else has asked for a work, or why. Of a report on a spell or on someone else's viewing, they learn only that the year is closed.
6. Only a conservator lists or changes a work, or sets an allowance.
7. People reserve only in their own name, and only for a time that's still to come. Only a custodian's viewing counts as a custodian's.
8. Nobody but its holder or a conservator can cancel a viewing.
9. A viewing is never erased or given to someone else, and keeps the work, length, lamp and kind that it was reserved with. It moves only by being rescheduled (rule 25).
10. A work is never reserved for two viewings at once.
11. A new viewing is of a listed work that isn't resting, at one of the lamp's levels, and within the hours and years below. A viewing's new time is within those too, and its work isn't resting.
12. A viewing starts as reserved, and never goes back to that. Nobody cancels it once it has begun, and a cancelled one stays so. Nobody corrects it before it has finished.
13. A viewing's history has each rescheduling, cancelling, correction, report and withdrawal, with who made it and when, and nothing else. A rescheduling has the old time and the new. A correction, report or withdrawal has a reason and figures. Nobody rewrites that history, or the viewing's purpose.
14. Nobody has more than 10,000 viewings on record, counting cancelled ones.
15. No reservation is accepted for a work's year that has an open report of an overrun, and no viewing is rescheduled to a time in it. A spell's report closes every year that it has a day in.
16. Only a conservator reports an overrun, and only on a finished viewing or spell, which has at most one open report. A report changes no counted light. It ends only when that viewing or spell is corrected, or a conservator withdraws it with a reason.
17. Nobody who stops being a custodian keeps a custodian's viewing that hasn't begun.
18. A photograph that's uploaded reaches nobody with its embedded location. README.md has the limits, and what to do about earlier ones.
19. Only a conservator books or changes a spell.
20. A new spell is of a listed work, for whole days between today and the end of next year. It's dark if the work is resting, or if any of its years is closed.
21. Unless one is cancelled, a spell never shares a day with its work's viewings or other spells. It never displaces a custodian's viewing.
22. A spell is cancelled only before its first day, and then stays so. Its last day is only brought forward, while it runs, and to today at the earliest. Its daily minutes and lux are corrected only after its last day. Nothing else about it changes.
23. A spell is never erased, and its work is never removed. Its history has its booking and each change, report and withdrawal, with who made it, when, and the figures. All but the booking have a reason. Nobody rewrites that history, or the note.
24. Only conservators and custodians see a spell's note or history, or a cancelled spell.
25. Only its holder reschedules a viewing, only before it begins, and only to a time that's still to come. A cancelled one isn't rescheduled, and only a custodian reschedules a custodian's.
26. If rescheduling is refused or stopped, the holder keeps their viewing just as it was.
27. Nobody accepts an invitation after its known sender has been disabled or has stopped being a conservator.
28. When a conservator cancels someone's coming viewing, its mail is sent within an hour, or conservators are warned, unless the viewing's start passes first. Nobody else sees those warnings.
29. No viewing gets an eleventh rescheduling. One that was already past ten keeps its history, and can still be cancelled.

| Who | Sees | Does |
|-|-|-|
| A visitor | The sign-in form | Joins |
| A newcomer | Their own name | Waits for a conservator to give them a role |
| A researcher | Works, their light, the times that are taken, each spell's kind, days and light, and their own viewings | Reserves from the open portion, and reschedules or cancels their own viewings |
| A custodian | The same, who holds each viewing and why, and all of each spell | Reserves from both portions, and reschedules or cancels their own viewings |
| A conservator | Everything, including email addresses | Lists works, sets allowances, cancels and corrects viewings, books and changes spells, reports overruns, and gives roles. Doesn't reserve |

## Other rules that people will notice
- Light is counted in lux-hours. It's kept exactly, and shown to two decimal places at most.
- Dates and times are Benin City's (UTC+1), wherever the reader is. A year is a calendar year, and unused light doesn't carry over.
- Viewings are between 09:00 and 17:00 on any day, in quarters of an hour, up to the end of next year.
- The lamp has four levels: 30, 50, 100 and 200 lux.
- A reservation needs no approval, and takes its light at once. Cancelling gives that back, and is possible until the viewing begins.
- Someone whose viewing a conservator cancels is told by email.
- Cancelling is stopped if the viewing has been rescheduled since the screen showed it.
- When a viewing won't fit, for its light or its length, the app offers the longest one at that lamp level and at each dimmer one, from the same start. Each ends by closing time and before the work's next viewing. It reads "Up to" that length, and shows the light of what its button takes, which is no longer than was asked for.
- Custodians use their own portion first, and may go on into the open portion, which they share with researchers and spells.
- Custodians may see who has asked for a work, and why.
- Researchers see when a work is taken, each viewing's lamp and any corrected figures, and how much light each portion has left. A viewing's id shows when it was reserved, and stays the same if it's rescheduled. They can work out whether it's a custodian's, but are never told whose it is.
- There's no quota. Within the limit of 10,000 viewings, one person may take all the light and hours that are open to them.
- There are enough screened bays, each with its own lamp. So two works can be out at once, and each is charged only for its own lamp.
- Giving a custodian any other role cancels each viewing that they reserved as a custodian and that hasn't begun. Both happen, or neither. Each counts as that conservator's cancelling, with the reason "Role changed", and has its own email. Their research viewings stay, and making them a custodian again restores nothing.
- If a change of role would cancel any viewings, the screen first says how many, and asks. It's refused if that number has changed meanwhile. The screen offers to make only a custodian a newcomer.
- Someone who stopped being a custodian before rule 17 keeps their coming custodian's viewings until a conservator cancels them, or next gives them a role other than custodian. They can't reschedule them.
- Other changes of role cancel nothing, and nor does disabling an account. A conservator may correct a viewing that they once reserved.
- A work with no allowance can be viewed without limit. Its light is still counted, in case it's given one.
- An allowance can be changed for one year alone, or from this year or next onward. A change onward replaces any that was made for next year alone, so the form only suggests it when no later year has a limit. An allowance can't go below what's already used, reserved or booked for spells.
- A correction gives the real minutes and lux, with a reason. They have to differ from those on record. Zero minutes means that nobody came. Earlier figures stay in the viewing's history.
- A correction is held to the same limits as a booking. If it's refused only for its light, the form offers to report an overrun with the same figures and reason. Figures that fit can't be reported.
- While a report is open, that work's year is closed. Its screen and the reserving screen say so, and nothing is offered. So does its card in the catalogue, in place of the light that's left. Its reservations stand and can be cancelled, and other years are untouched. More light doesn't reopen it.
- A conservator sees each open report on the work's screen, with how much light is missing for it now. Once it fits, they can record it as a correction, which takes the report's figures and reason.
- A report shows in its viewing's history, so its holder and the custodians can read it. Once it's recorded, researchers see its figures as they do any correction's. A correction or a withdrawal is stopped if it would end a report that the conservator hadn't seen.
- A work that's resting takes no new reservations, and keeps those that it has. A work can be removed only if it has never been reserved, and has never had a spell.
- A work may have one photograph, a JPEG or PNG of up to 3 MB. It looks as it did, and stays upright. A file that can't be cleaned is refused, and the work keeps the photograph that it had.
- A photograph's orientation is followed even if it's written in a form that Chromium ignores, such as a long number. Chromium then shows it turned, though it didn't turn the original.
- A conservator's change to a work's details, allowance or photograph, or their removal of it, is stopped if it would undo another's that they hadn't seen. They can then look, and make it again.
- No two works have the same catalogue number. Wherever a screen or a mail names a work, it gives that too, as in "Relief plaque (III C 8205)". A work's card and heading have it on the next line, and only the month's cells may cut it short.
- A purpose isn't kept on the device while it's being typed, so a reload loses it. A reason or a spell's note may be kept there until it's saved, or they sign out.

### Invitations
- An invitation's sender is the conservator who last sent it. People shows their name and address while it waits. Changing the invited person's role doesn't change the sender.
- Disabling a conservator, or giving them another role, withdraws every unaccepted invitation of which they're the sender, whatever its role. Both happen, or neither. Restoring the conservator restores none.
- If there are any, the screen first says how many, and asks. The change goes ahead even if that number has changed meanwhile, or the sender could keep their place by sending more.

### Warnings of unsent mail
- Conservators are warned on the Works screen once a cancelling's mail is given up, or is still unsent an hour after the cancelling. That includes cancellings by a spell or a change of role, and missing mail settings.
- A warning has the holder's name and address, the work and the viewing's time. The soonest is first.
- It lasts until the mail is sent, the viewing's start passes, or a conservator presses "I've told them". That adds nothing to the viewing's history, and doesn't stop the mail.
- A mail counts as sent once the relay has taken it, so a later bounce gives no warning. One that's printed in place of being sent (README.md) counts too.
- There's no warning for a conservator's own viewing that their spell cancels, or for a cancelling from before there were warnings.

### Rescheduling
- The holder picks another day, another start, or both. The new time is free of the work's other viewings and spells. It may overlap the old time, and can't be the same.
- It stays the same viewing, with the same address and purpose, and counts once towards the 10,000. The old time is free at once, and is kept in its history. Nobody is mailed.
- Within a year, it takes no more light. In another year, its light has to fit there, and the old year gets it back.
- A research viewing stays one, even if its holder has since become a custodian or a conservator. They can still reschedule it.
- A resting work or a closed year refuses a new time. The viewing stands, and can still leave a closed year for an open one.
- A viewing may be rescheduled 10 times, not counting tries that were refused or stopped. After that it's refused with "This viewing has been rescheduled as often as it can be.", which its holder's screen says in place of Reschedule.
- A refusal says why, and offers no dimmer or shorter viewing.
- It's stopped if the viewing has been rescheduled since the screen showed it, even if it's back at the same time.

### Spells
- A spell is for display, photography or treatment. It has 0 to 1,440 minutes of light each day, at 1 to 100,000 lux, and may have a note of up to 500 characters. One of 0 minutes is dark.
- Both its first and last days are included. Each day's light counts at once, in that day's year, and comes only from what's left of the open portion. A year's light shows spells apart from research.
- The form shows what a spell would use in each year. If only light is lacking, it offers the brightest whole lux, if any, that fits the same days and minutes in every year.
- A spell is refused, saying why, if it shares a day with another of that work's spells, a custodian's viewing or a viewing that has begun. That includes one that has finished today, even if nobody came.
- Booking a spell cancels the work's coming research viewings on its days, and it may use their light. Both happen, or neither. The form first lists them and asks, and the booking is refused if that list has changed, or one of them has been rescheduled. Each counts as that conservator's cancelling, with the reason "Needed by a conservator", and has its own email.
- On a spell's days, the reserving screen gives its kind and last day, and offers nothing. It doesn't look ahead to a spell that follows.
- Cancelling a spell, or bringing its last day forward, frees the dropped days and their light, and restores no viewing. A spell that starts today is already running, so it can't be cancelled.
- A running spell that turns out too bright is ended today, and corrected tomorrow. Until then, its extra light can still be reserved.
- A spell's correction, report, recording and withdrawal go by the same rules as a viewing's. Its report shows what each of its years is missing. Resting and closed years don't stop a correction.
- Any change to a spell is stopped if the spell has been changed or reported since the conservator's screen showed it.
- The work's screen and the calendar show spells, and the register doesn't. Cancelled ones are only on the work's screen. A spell's daily minutes and lux are on its own screen, which researchers can't open.
