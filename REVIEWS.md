# Reviews

## 2027-01-08, after rescheduling (02b1256)
**I found no bug that a real user would meet.** The one failure, the first item for the owner below, takes a script to set up and loses nothing.

### What I tried
- **On the built server:** rescheduling by a visitor and by each role, at the edges of the hours and years, with a repeated key and with odd text. A move raced a reservation for the last light 100 times, a spell 40 times, and a change of role once. I killed the server five times during moves, and opened data from an earlier release (82fe44a). No viewing was lost, and the light added up.
- **On the page:** two screens, an outage, lost replies, a reload, New Year, a cancelling under an open form, two conservators correcting at once, the years 1 and 9999, five time zones, and 900 random steps. I also uploaded a PNG with a location, one that was cut off, and an empty file.
- **At the limits:** 14,894 moves of one viewing, which could still be cancelled, and a work with 23,104 viewings, whose screen takes about 10 seconds to open.

### For the owner to decide
1. **A very large spell is refused in words that nobody could act on.** Three researchers reserve every quarter hour of one work, from two days ahead to the end of next year (23,104 viewings), each with a purpose of 500 "𝕩". The work's title is 100 of those. A dark spell over all those days passes its preview, and NOTES.md gives no reason to refuse it. Booking it gets 413, "a change can write at most 67108864 bytes (max_change_bytes)…". Nothing is saved, and a spell for each year is accepted. slow/busiest_spell.sh misses this, since its purposes are empty.
2. **A holder who keeps rescheduling keeps a conservator from cancelling.** With a script that moved a viewing once a second, each of three cancellings was stopped as outdated. Resting the work let the next through, but nothing tells the conservator to try that. This bears on NOTES.md's question about limiting moves. I didn't reach the failure that it fears: the server allows an account 100,000 changes a day, and after about 99,000 moves, a change of role and a spell were both still saved.
3. **A resting work or a closed year can cost someone their viewing.** If her flight slips while the work rests, a researcher can't move her viewing at all, even to next year. In a closed year she can only move it to another year. Otherwise she has to cancel, which is what the ticket set out to spare her. The form offers Reschedule, shows the day as free, and refuses only when she saves. This is NOTES.md's other open question.
4. **Photographs from before the cleaning still give away their location.** One that the earlier release saved reached a researcher with its location in it. README.md says how to mend each by hand.
5. **Researchers can tell when the custodians will see a work.** After a custodian's reservation, a researcher's screen has its day and time, and "Used or reserved by custodians: 200 lux-hours". Where there's only one custodian, that says who asked.
6. **Light can be held by people who can't use it.** A disabled researcher's viewing kept all of the open portion. Someone who stopped being a custodian under the earlier release kept all of the custodians'. Both last until a conservator cancels them. With no quota, three accounts also took every open hour of a work (item 1).
7. **A screen that has caught up is still stopped once.** Reschedule from one screen, and ten minutes later open Reschedule on a second, which shows the new time. Its first save is refused with "this has changed since you opened it", and it has to be pressed again.

## 2027-01-08, a second look (1eba71e)
**I found one small bug, in photographs.** I found none in the light, the bookings or what researchers can see.

### The bug
**A JPEG whose Exif label ends in 0xff, and not 0, is saved on its side.**
- **Input:** Take any JPEG that has no Exif, and put these bytes after its first two: `ffe1 0022 4578 6966 00ff 4949 2a00 0800 0000 0100 1201 0300 0100 0000 0600 0000 0000 0000`. They say to turn it a quarter. Upload it on a work's screen. Chromium shows my file upright, at 103 × 150.
- **Right answer:** It stays upright, or else it's refused. NOTES.md says "It looks as it did, and stays upright. A file that can't be cleaned is refused".
- **What it did:** It accepted the file with no warning, and the work's screen showed it on its side, at 150 × 103. With `0000` in place of `00ff`, it stays upright. I made the file by hand, and couldn't check how many cameras write that byte.

### What I tried
I left rescheduling and the largest spell to the review above.
- **Accounts:** inviting an address twice, in another case, or when it's taken, joining while invited, old and disabled links, a change of password, and starting with another ADMIN_EMAIL. Two conservators demoted each other at once 40 times, and one was always left.
- **Mail, through a relay:** a refused address and a full mailbox among good ones, a title with SMTP commands in it, a missing setting, and outages of 12 to 120 hours.
- **The data folder:** a journal that was cut short, damaged or missing, a link, a second server, missing photographs, and the folder replaced while in use. Each either worked or was refused.
- **Photographs:** 101 files, among them progressive, CMYK, interlaced and all eight orientations. I compared Chromium's pixels before and after. Five malformed ones were refused, and only the one above changed.
- **The page:** Back and reload in half-filled forms, Back under an open question, dates and figures typed oddly, two conservators on one allowance, a spell's form while offline or with lost replies, a demotion under an open screen, another account in the same browser, ten tabs, six languages, and ten screens at a phone's width.
- **Sums and sizes:** spells over 29 February and all of 2028. With 5,000 works, the catalogue opens in under two seconds.
- **Not tried:** backups, since `stet deploy docker` needs a tool that this copy of Stet lacks.

### For the owner to decide
1. **A disabled conservator can come back by an invitation that they sent earlier.** Bo invited a second address of his own as a conservator, and was then disabled. The link still worked, and the new account enabled his old one. People shows the invitation, but not who sent it, and disabling him doesn't mention it.
2. **Works with the same title can't be told apart in the calendar, the register or the mail.** With two called "Relief plaque", numbered III C 8205 and 8206, the register's Work filter has one entry for both, and adds their light together. Searching it for 8205 finds nothing. Nor is the number in My viewings, on a viewing's screen or on the reserving screen. People's names can be the same too, and can't be changed. Each account that ADMIN_EMAIL adds is called "Conservator".
3. **Someone may never hear that their viewing was cancelled.** The mail came after the relay had been down for 66 hours, but not after 120, since it's given up after three days. It's given up at once if the relay refuses the address. With MAIL_FROM missing, the cancelling is saved and its mail waits. Each time the cancelling succeeds as usual, and no screen says that the mail didn't go.
4. **A change of allowance has no history.** A conservator cut the custodians' portion from 200 to 0, and a researcher then took all the light that was left. Nobody was mailed, and the custodians' screen doesn't show what it had been, or who changed it.
5. **The catalogue's cards load each photograph at full size.** With photographs of 2.5 MB, opening the first screen fetched 62 MB, and scrolling through 120 works fetched 297 MB. That's a lot for anyone on mobile data.
