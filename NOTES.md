# Notes

## Rules that must always hold

**Light**

1. No booking of a viewing or a spell takes a work past its yearly allowance. Nor does a rescheduling, a correction, or a change of allowance.
2. Research viewings and spells together never draw on the custodians' portion.
3. The light counted against a work's year is exactly that of its viewings, and of its spells' days in that year: brightness multiplied by time.
4. Only a conservator reports an overrun, and only on a finished viewing or spell, which has at most one open report. A report changes no counted light, but closes every year of that work that the viewing or spell has a day in. No viewing is reserved for a closed year, or rescheduled to a time in it. The report ends only when that viewing or spell is corrected, or a conservator withdraws it with a reason.

**Works**

5. Only a conservator lists or changes a work, sets an allowance, or books or changes a spell. A work that has had a viewing or a spell is never removed.
6. A work is never out for two things at once. Unless one is cancelled, its viewings never overlap, and a spell never shares a day with its viewings or its other spells.

**Viewings**

7. People reserve only in their own name, and at one of the lamp's levels. Nobody has more than 10,000 viewings on record, counting cancelled ones.
8. Only a custodian reserves or reschedules a custodian's viewing. Nobody who stops being a custodian keeps one that hasn't begun.
9. A viewing is never erased or given to someone else, and keeps its work, length, lamp, kind and purpose. Only its holder reschedules it, and only if it hasn't begun and isn't cancelled. Whether reserved or rescheduled, its time is still to come, between 09:00 and 17:00 and by the end of next year, and its work is listed and isn't resting.
10. No viewing gets an eleventh rescheduling, though one that was already past ten keeps its history and can be cancelled. If a rescheduling is refused or stopped, the holder keeps their viewing just as it was.
11. A viewing starts as reserved, and never goes back to that. Only its holder or a conservator cancels it, before it begins, and it then stays cancelled. Once it has begun, only a conservator changes it, and nobody corrects it before it has finished.
12. When a conservator cancels someone's coming viewing, its mail is sent within an hour, or conservators are warned, unless the viewing's start passes first. Nobody else sees those warnings.

**Spells**

13. A new spell is of a listed work, for whole days between today and the end of next year. It's dark if the work is resting, or if any of its years is closed. It never displaces a custodian's viewing.
14. A spell is cancelled only before its first day, and then stays so. Its last day is only brought forward, while it runs, and to today at the earliest. Its daily minutes and lux are corrected only after its last day. It's never erased, and nothing else about it changes, including its note.

**Records and secrets**

15. A viewing's or a spell's history has each change, report and withdrawal, with who made it and when, and a spell's begins with its booking. It has nothing else, and nobody rewrites it. Each entry has any figures, and a rescheduling's has the old time and the new. Each has a reason too, though a spell's booking and a viewing's rescheduling or cancelling need none.
16. Researchers can't see who else has asked for a work, or why. Only conservators and custodians see a spell's note or history, or a cancelled spell. Of a report on a spell or on someone else's viewing, researchers learn only that the year is closed.
17. A photograph that's uploaded reaches nobody with its embedded location. README.md has the limits, and what to do about earlier ones.
18. Nobody accepts an invitation after its known sender has been disabled or has stopped being a conservator.

| Who | Sees | Does |
|-|-|-|
| A visitor | The sign-in form | Joins |
| A newcomer | Their own name | Waits for a conservator to give them a role |
| A researcher | Works, their light, the times that are taken, each spell's kind, days and light, and their own viewings | Reserves from the open portion, and reschedules or cancels their own viewings |
| A custodian | The same, who holds each viewing and why, and all of each spell | Reserves from both portions, and reschedules or cancels their own viewings |
| A conservator | Everything, including email addresses | Lists works, sets allowances, cancels and corrects viewings, books and changes spells, reports overruns, and gives roles. Doesn't reserve |

## Other rules that people will notice

### Light and time
- Light is kept exactly, and shown to two decimal places at most.
- Dates and times are Benin City's (UTC+1), wherever the reader is. A year is a calendar year, and unused light doesn't carry over.
- Custodians use their own portion first, and may go on into the open portion, which they share with researchers and spells.
- A work with no allowance can be viewed without limit. Its light is still counted, in case it's given one.
- An allowance can be changed for one year alone, or from this year or next onward. A change onward replaces any that was made for next year alone, so the form only suggests it when no later year has a limit.

### Works
- No two works have the same catalogue number. Wherever a screen or a mail names a work, it gives that too, as in "Relief plaque (III C 8205)". A work's card and heading have it on the next line, and only the month's cells may cut it short.
- A work that's resting keeps the reservations that it has.
- If a photograph is refused, the work keeps the one that it had.
- A photograph's orientation is followed even if it's written in a form that Chromium ignores, such as a long number. Chromium then shows it turned, though it didn't turn the original.
- A conservator's change to a work's details, allowance or photograph, or their removal of it, is stopped if it would undo another's that they hadn't seen. They can then look, and make it again.

### Reserving and cancelling
- Viewings are on any day, in quarters of an hour. The lamp's levels are 30, 50, 100 and 200 lux.
- Two works can be out at once, and each is charged only for its own lamp.
- A reservation needs no approval, and takes its light at once. Cancelling gives that back.
- Offers are made when a viewing won't fit for its light or its length. Each reads "Up to" its length, and shows the light of what its button takes, which is no longer than was asked for.
- Researchers see each viewing's lamp and any corrected figures.
- A purpose isn't kept on the device while it's being typed, so a reload loses it. A reason or a spell's note may be kept there until it's saved, or they sign out.
- Cancelling or rescheduling is stopped if the viewing has been rescheduled since the screen showed it, even if it's back at the same time.

### Rescheduling
- The holder picks another day, another start, or both. The new time may overlap the old, and can't be the same. A refusal says why, and offers no dimmer or shorter viewing.
- It stays the same viewing, with the same address, and counts once towards the 10,000. The old time is free at once.
- Within a year, it takes no more light. In another year, its light has to fit there, and the old year gets it back. So a viewing can leave a closed year for an open one.
- A research viewing stays one, even if its holder has since become a custodian or a conservator. They can still reschedule it.
- Tries that were refused or stopped don't count towards the ten. After the tenth, its holder's screen says "This viewing has been rescheduled as often as it can be." in place of Reschedule, and so does the refusal.

### Corrections and reports
- A correction gives the real minutes and lux, which have to differ from those on record. Zero minutes means that nobody came. A conservator may correct a viewing that they once reserved.
- If a correction is refused only for its light, the form offers to report an overrun with the same figures and reason. Figures that fit can't be reported.
- A closed year is shown on the work's screen and the reserving screen, and on its card in place of the light that's left. Its reservations stand, and can be cancelled.
- A conservator sees each open report on the work's screen, with how much light is missing for it now. Once it fits, they can record it as a correction, which takes the report's figures and reason.
- A viewing's holder and the custodians can read a report in its history.
- A correction or a withdrawal is stopped if it would end a report that the conservator hadn't seen.

### Spells
- A spell is for display, photography or treatment. It has 0 to 1,440 minutes of light each day, at 1 to 100,000 lux, and may have a note of up to 500 characters. One of 0 minutes is dark.
- Both its first and last days are included. Each day's light counts at once, in that day's year, and comes only from what's left of the open portion. A year's light shows spells apart from research.
- The form shows what a spell would use in each year. If only light is lacking, it offers the brightest whole lux, if any, that fits the same days and minutes in every year.
- A spell is refused, saying why, if it shares a day with another of that work's spells, a custodian's viewing or a viewing that has begun. That includes one that has finished today, even if nobody came.
- Booking a spell cancels the work's coming research viewings on its days, and it may use their light. Both happen, or neither. The form first lists them and asks, and the booking is refused if that list has changed, or one of them has been rescheduled. Each counts as that conservator's cancelling, with the reason "Needed by a conservator", and has its own email.
- On a spell's days, the reserving screen gives its kind and last day, and offers nothing. It doesn't look ahead to a spell that follows.
- Cancelling a spell, or bringing its last day forward, frees the dropped days and their light, and restores no viewing. A spell that starts today is already running, so it can't be cancelled.
- A running spell that turns out too bright is ended today, and corrected tomorrow. Until then, its extra light can still be reserved.
- A spell's correction, report, recording and withdrawal go by the same rules as a viewing's. Its report shows what each of its years is missing. Resting and closed years don't stop a correction.
- Any change to a spell is stopped if the spell has been changed or reported since the conservator's screen showed it.
- The work's screen and the calendar show spells, and the register doesn't. Cancelled ones are only on the work's screen. A spell's daily minutes and lux are on its own screen, which researchers can't open.

### Roles and invitations
- The People screen offers "Make newcomer" only for a custodian.
- A change of role and the cancellings that it causes both happen, or neither. The screen first says how many there are, and asks. It's refused if that number has changed meanwhile. Each counts as that conservator's cancelling, with the reason "Role changed", and has its own email.
- An invitation's sender is the conservator who last sent it, even if another changes the invited person's role. People shows their name and address while it waits.
- Disabling or demoting a conservator and withdrawing their invitations both happen, or neither. That covers an invitation to any role, and restoring the conservator restores none.
- If there are any, the screen first says how many, and asks. The change goes ahead even if that number has changed meanwhile, or the sender could keep their place by sending more.

### Mail and warnings
- A conservator isn't mailed when they cancel their own viewing, but is when their own spell cancels it. Neither brings a warning.
- Warnings cover cancellings by a spell or a change of role too, and a mail that waits for missing settings.
- A warning has the holder's name and address, the work and the viewing's time. The soonest is first. Both it and the mail give the work's present title and number.
- A warning lasts until the mail is sent, the viewing's start passes, or a conservator presses "I've told them". That adds nothing to the viewing's history, and doesn't stop the mail.
