# Viewing Hours

A viewing calendar for works returned to Benin City. A conservator gives each delicate work a yearly allowance of light, with a portion set aside for the community's custodians. Custodians and researchers reserve viewings, see what each would use, and are offered the longest one under dimmer light when it won't fit. They can reschedule a viewing until it begins, without giving up its light. A conservator also books spells of display, photography or treatment, which take whole days and count against the same allowance. If a viewing or a spell really used more light than was left, a conservator reports the overrun, which closes that work's year until it's settled. NOTES.md has the rules, who may do what, and the open questions.

## Starting it
It's written in Stet, and needs Node 22.15 or later to run this way or to be tested.

    ADMIN_EMAIL=you@example.com ADMIN_PASSWORD='a long password' stet run --watch

Open http://127.0.0.1:8081 and sign in with those, as the first conservator. List a work, or load the invented samples. Then invite custodians and researchers under People, or give a role to those who join. With no mail settings, each mail is printed. Conservators can demote or disable each other.

    stet prove --thorough && stet test --thorough --scripts    # checks a change
    stet accept                                                # records the saved types, if they've changed
    slow/busiest_spell.sh                                      # the largest spell, which takes minutes to set up

Data from before spells or rescheduling opens as it is. Once this release has saved to it, going back to an earlier one needs a backup.

## Photographs
A photograph's metadata can tell where the work is kept, so the server removes it before it saves the file. It keeps the pixels as they are, with their colour profile, transparency and orientation. The rest goes: Exif, XMP, IPTC, comments, thumbnails, makers' own blocks and anything after the picture's end.
- **Photographs that were uploaded before the server began to do this are still sent as they came, with any location.** To clean one, save it from the work's screen and upload it again, or remove it. Backups, and copies that people have already fetched, keep theirs.
- Only JPEGs and PNGs of up to 3 MB are accepted. WebP, GIF, HEIC and the rest are refused, and so is a file that's cut off or has a part that can't be read. The pixels aren't decoded, so damage among a JPEG's isn't noticed.
- Dates, captions and credits go too, so keep the original. So do a phone's motion clip and its extra brightness for HDR screens.
- A place that shows in the picture stays, as would words that someone hid in its pixels or its colour profile.

## What's proved and what's tested
**The saved data** (src/rules.stet and src/spell_rules.stet). These are proved for every mutation, even one that's added later, and are checked again on each change:
- No work's viewings and spells in a year come to more than that year's allowance, and its research viewings and spells together never come to more than the part that isn't set aside. Counting how many of a spell's days are in each year is only tested.
- Only a conservator changes a work, an allowance, someone else's name or viewing, or a viewing that has begun.
- People reserve only in their own name and role, for a time still to come. The work is listed and isn't resting, the lamp is at one of its four levels, and the viewing is between 09:00 and 17:00, by the end of next year.
- Only its holder reschedules a viewing, before it begins and unless it's cancelled, and only a custodian reschedules a custodian's. The new time is still to come, between 09:00 and 17:00, and by the end of next year. The work isn't resting.
- Nobody reserves a work for, or reschedules a viewing to, a year in which one of its viewings has an open report of an overrun, or in which a spell with an open report has a day.
- Nobody reserves as a custodian once they've been given another role, even by a call that was already under way.
- A viewing starts as reserved, and never goes back to that. It's cancelled only before it begins, and then stays so. It's corrected only by a conservator, once it has finished.
- Only a conservator reports an overrun, on a finished viewing that has no open report. That changes no counted light. The report stays as it is until a conservator corrects that viewing or withdraws it.
- Each rescheduling, cancelling, correction, report or withdrawal adds one entry to the viewing's history, with who made it and when. A rescheduling's has the old time and the new, and the last three have the figures and a reason. Nothing else changes the history, and nothing changes the purpose.
- A viewing is never erased or given away, and keeps the work, length, lamp and kind that it was reserved with. Its work is never removed.
- No two viewings of a work are reserved for the same time, unless one is cancelled.
- Nobody gets a new viewing once they have 10,000 on record.
- Only a conservator books, changes or reports a spell. A new one is of a listed work, between today and the end of next year. It's dark if the work is resting, or either of its years is closed.
- A spell never shares a day with its work's viewings or other spells, unless one is cancelled. Booking it changes no viewing but that work's research viewings on its days, and never a custodian's.
- A spell is cancelled only before its first day, and then stays so. Its last day is only brought forward, while it runs, to today at the earliest. Its light is corrected or reported only after its last day. It's never erased or otherwise changed, and its work is never removed.
- A spell's history begins with its booking. Each change, report or withdrawal adds one entry, with who made it, when, why, and any new figures. Nothing else changes the history or the note. A report changes no counted light, and stays as it is until a correction or a withdrawal.

One more rule is checked on every change, but proved only of the call that changes a role (below): nobody who's given a role other than custodian keeps a custodian's viewing that hasn't begun.

The rules work out Benin City's time by themselves, and not by the code's functions. Rows from a backup or another release are outside these proofs. A start checks their limits, totals and overlaps.

**What's accepted** (src/entitlements.stet and share/light.stet). A reservation, rescheduling, cancelling, correction, report or withdrawal succeeds just when NOTES.md allows it, and saves the work, time and figures that were asked for. For rescheduling and cancelling, that's proved of a viewing that exists, in a year that's within its limits, and includes that an outdated screen is stopped. A rescheduling that's refused or stopped changes no viewing or history, and one that's accepted changes no other. That it mails nobody is only tested. For correcting and reporting, it's proved of one that exists, before the year 9999, from a screen that's up to date. For withdrawing, it's proved of a report that's open, and is the one on the screen. Light is refused just when a limit would be broken, and research leaves the custodians all the rest of their portion. Looking up the year's allowance for this is only tested, as is saving a purpose or a reason as it was typed.

**What's accepted of spells** (src/spell_entitlements.stet). A booking that's accepted saves the work, kind, days, light and note that were asked for. It cancels every viewing of that work on those days and no other, and they're just the ones that the call agreed to. If there are none, it's accepted just when NOTES.md allows it. If there are some, whether it's accepted is only tested, as are the light that they give back, their reason, their mail, and that the booking is stopped if one has been rescheduled within its days. Cancelling, shortening, correcting, reporting and withdrawing succeed just when NOTES.md allows it, so never from an outdated screen, and save what was asked for. That's proved of a spell that exists, in years that are within their limits.

**What a change of role cancels** (src/entitlements.stet). Giving someone a role other than custodian cancels each viewing that they reserved as a custodian and that hasn't begun, and no other. Making them a custodian cancels and restores nothing. When the change is accepted, the number that the screen gives, the reason and the mail are only tested.

**Which allowance holds** (src/allowances.stet). A change of allowance that's accepted sets just the work and the years that were asked for. That leaves out past years with nothing on record, and takes it that nothing is saved for a year after next. Editing or resting a work, removing its photograph, reserving, rescheduling, cancelling, correcting, reporting and withdrawing change no allowance, and nor does booking or changing a spell. The proof doesn't cover uploading a photograph, changing a role, or listing or removing a work. When a change of allowance is accepted is only tested.

**What a researcher can learn** (src/secrecy.stet). It's proved that:
- They get the same reply or refusal whoever else holds a viewing, and whatever was written on it. Nor does it matter what any spell's note and history say, or which spells or other people's viewings have reports, or with what figures, so long as the same years are closed. That covers the catalogue, a work, its viewings and spells, the calendar and register, their own viewings, one viewing or spell, the preview's figures, their account, reserving, rescheduling and cancelling.
- They always get one fixed refusal if they try to correct a viewing, to preview, book or change a spell, to make, withdraw or list reports, to list, edit, rest or remove a work, to set an allowance, to remove a photograph or to load the samples.
- Reserving a viewing, and rescheduling, cancelling, correcting, reporting and withdrawing on one, don't save who did it, or their words, in any of the app's tables but the private one. The server's log, its mail queue and its stored replies do record who called or is mailed, for whoever runs it. Whether a viewing is a custodian's does show, as does when it was reserved, and someone who looked before and after can tell that it has moved (NOTES.md).

Those proofs leave out fetching and uploading a photograph, signing in, the calls under People, and any export that's added later. Those are only tested, by playing a scene with two different holders. So is that a spell's calls save names and words only in its history and note. It's proved that the functions which list spells give a researcher no cancelled one, but only tested that the queries use those. Nothing checks how long a reply takes.

**What's offered** (share/offers.stet). It's proved that there's an offer for the chosen lamp and for each dimmer one, just when some viewing from that start fits. Each fits the light, the room's hours and the other viewings that it's given, and no longer one does. That the page asks it, with the right light and viewings, is only tested, against a plain search in src/preview.tests. For a spell (share/spell_terms.stet), it's proved that the lux on offer fits each year's available light, and that no brighter one does. Working out what's available is only tested.

**Everything else is only tested:** all that the page and the queries show, including how much light a report is missing, accounts and roles, mail, photographs and the removal of their metadata, two conservators changing one work (src/conflicts.tests), and races, lost replies and restarts. src/model.tests and src/spell_model.tests compare the server with a plain list of bookings and a plain diary of spells, over generated steps.

The proofs trust Stet's store and sign-in, and the machine's clock. They say nothing of a call that panics, which saves nothing.

## Finding your way
- src/state.stet has the saved data. Its parts are access.stet (who may see and do what), changes.stet, rules.stet and spell_rules.stet, and the proofs in allowances.stet, entitlements.stet, spell_entitlements.stet and secrecy.stet. metadata.stet cleans photographs, and the other files in src/ are what the page calls.
- share/ has the sums on light and time, which both the server and the page use.
- site/src/ has the screens, starting from app.stet. Their tests are in src/, beside the calls that they use.

The page uses Stet's look, data table, dialogs, menus, tabs, toasts, combobox, uploads and icons. Spells are in plain lists, as viewings are outside the register. The month, the day's strip and the bar of light are drawn by hand, since there's no part for them. We left extra/zoomable, since a work's one small photograph is for recognising it and not for study.

## Putting it online
Stet's pages are experimental, and `stet doc KNOWN.pages` lists their known bugs.

For a hosting service, run `stet release --verify --target x86_64-linux-gnu` and then `stet deploy docker`, which adds a Dockerfile and out/backup. Ship everything in out/, and give it these settings. `stet doc DEPLOY BACKUPS` has the rest.
- HOST=0.0.0.0 serves other machines, and PORT is 8080 by default. HOSTS lists the names that people call it by, separated by commas, such as notes.example.com or a router's nas.lan or nas.fritz.box. The server refuses any other, apart from an address or a local name such as localhost.
- STET_BEHIND_PROXY=https says that a proxy in front of it handles TLS. With no proxy, as on a local network, set it to `none`. Passwords and cookies then travel unencrypted.
- DATA is the folder that it saves in, which has to be on a disk that lasts. After the first start, set DATA_THERE=1, so that it won't start empty if that disk is missing. Back it up with `out/backup --from FOLDER --to NEW_FOLDER`, and never with cp.
- ADMIN_EMAIL and ADMIN_PASSWORD add a conservator. Use an address that's yours, since its mail can reset the password. If no conservator can sign in, a new address adds another.
- SMTP is the mail relay's HOST:PORT, and SMTP_LOGIN is user:password@HOST if it needs a login. MAIL_FROM is the sender's address, and SITE_URL is where a mail's links lead.
