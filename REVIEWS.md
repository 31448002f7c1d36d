# Reviews

## 2027-01-08, after rescheduling (02b1256)
**I found no bug that a real user would meet.** The one failure, the first item for the owner below, takes a script to set up and loses nothing.

### What I tried
- **On the built server:** rescheduling by a visitor and by each role, at the edges of the hours and years, with a repeated key and with odd text. A move raced a reservation for the last light 100 times, a spell 40 times, and a change of role once. I killed the server five times during moves, and opened data from an earlier release (82fe44a). No viewing was lost, and the light added up.
- **On the page:** two screens, an outage, lost replies, a reload, New Year, a cancelling under an open form, two conservators correcting at once, the years 1 and 9999, five time zones, and 900 random steps. I also uploaded a PNG with a location, one that was cut off, and an empty file.
- **At the limits:** 14,894 moves of one viewing, which could still be cancelled, and a work with 23,104 viewings, whose screen takes about 10 seconds to open.

### For the owner to decide
1. **A very large spell is refused in words that nobody could act on.** Three researchers reserve every quarter hour of one work, from two days ahead to the end of next year (23,104 viewings), each with a purpose of 500 "𝕩". The work's title is 100 of those. A dark spell over all those days passes its preview, and NOTES.md gives no reason to refuse it. Booking it gets 413, "a change can write at most 67108864 bytes (max_change_bytes)…". Nothing is saved, and a spell for each year is accepted. slow/busiest_spell.sh misses this, since its purposes are empty.
2. **A holder who keeps rescheduling keeps a conservator from cancelling.** With a script that moved a viewing once a second, each of three cancellings was stopped as outdated. Resting the work let the next through, but nothing tells the conservator to try that. This bears on NOTES.md's question about limiting moves. I didn't reach the failure that it fears: the server allows an account 100,000 changes a day, and after about 99,000 moves, a change of role and a spell were both still saved.
3. **A resting work or a closed year can cost someone their viewing.** If her flight slips while the work rests, a researcher can't move her viewing at all, even to next year. In a closed year she can only move it to another year. Otherwise she has to cancel, which is what the ticket set out to spare her. The form offers Reschedule, shows the day as free, and refuses only when she saves. This is NOTES.md's other open question.
4. **Photographs from before the cleaning still give away their location.** One that the earlier release saved reached a researcher with its location in it. README.md says how to mend each by hand.
5. **Researchers can tell when the custodians will see a work.** After a custodian's reservation, a researcher's screen has its day and time, and "Used or reserved by custodians: 200 lux-hours". Where there's only one custodian, that says who asked.
6. **Light can be held by people who can't use it.** A disabled researcher's viewing kept all of the open portion. Someone who stopped being a custodian under the earlier release kept all of the custodians'. Both last until a conservator cancels them. With no quota, three accounts also took every open hour of a work (item 1).
7. **A screen that has caught up is still stopped once.** Reschedule from one screen, and ten minutes later open Reschedule on a second, which shows the new time. Its first save is refused with "this has changed since you opened it", and it has to be pressed again.
