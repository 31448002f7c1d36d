# Viewing Hours

Viewing Hours is a calendar for seeing works that have been returned to Benin City. Light fades delicate works such as textiles, so the app shares out the light that each can bear in a year.

A conservator lists the works, and gives each delicate one a yearly allowance in lux-hours, which are brightness multiplied by hours. Part of it is set aside for the community's custodians, and the rest is the open portion. Custodians and researchers reserve viewings, and see what each would use. When one won't fit, the app offers the longest that would under dimmer light.

The same allowance pays for spells, which are whole days of display, photography or treatment that a conservator books. NOTES.md has the rules, and says who may do what.

## Reserving a first viewing
The app is written in Stet, and needs Node 22.15 or later to run this way or to be tested. From the project's folder, start it with an empty folder of data:

    DATA=$(mktemp -d) ADMIN_EMAIL=ada@example.com ADMIN_PASSWORD='a long password' stet run

Once it prints `ready 8080`, follow these steps.

1. Open http://127.0.0.1:8080, and sign in with that address and password. You're the first conservator.
2. Press **Load sample works**, which lists eight invented ones.
3. Conservators don't reserve, so invite a researcher. Under **People**, press **Invite someone**. Enter the name Rita and the address rita@example.com, leave her role as Researcher, and press **Invite**.
4. With no mail settings, the server prints each mail in your terminal. Sign out, and open the link that it printed, which begins `http://127.0.0.1:8080/reset#`. Enter a password such as `another long password`, press **Set password** and **Sign in with it**, and sign in as rita@example.com.
5. Open **Woven court cloth**. It has 1,500 lux-hours a year, of which 600 are set aside. Press **Reserve a viewing**.
6. The form starts at 10:00 tomorrow. Choose a length of **6 h**, and the lamp **Bright, 200 lux**. That would use 1,200 lux-hours, so the form says that it won't fit in the 900 that are open to you. It offers up to 4 h 30 min at 200 lux, and up to 7 h at each of 100, 50 and 30.
7. Beside the offer at 100 lux, press **Take 6 h**, and then **Reserve**. The viewing is Rita's, and its screen lets her reschedule or cancel it.
8. Follow the link to the work. For the viewing's year, the custodians still have 600 of 600 left, and the open portion has 300 of 900.

Press Ctrl-C to stop the server. To keep your data between runs, leave out `DATA=…`, and it's saved in the folder data/. People can also join by themselves, and then wait until a conservator gives them a role under People.

## Limits to know about

### Cancelled viewings
When a conservator cancels someone's viewing, its holder is mailed. If that mail is given up, or is still unsent after an hour, conservators are warned on the Works screen.
- **If you cancel a viewing less than an hour ahead, tell its holder directly.** Should the mail relay be down, its start may pass with neither a mail nor a warning.
- A mail counts as sent once the relay has taken it, or it has been printed, so a later bounce gives no warning.

### People who leave
Conservators can demote or disable each other. That withdraws the invitations that the person was the last to send, with two limits, so look through People afterwards.
- **Invitations that have been accepted stay.** Disable those accounts yourself.
- **So do those from before senders were recorded.** People shows their sender as "Not known". Withdraw each one, or send it again.

Disabling an account cancels none of its viewings, so cancel any whose light you want back. There's no quota either, so one person may take all the light and hours that are open to them.

### Very large spells
One change can save at most 64 MiB. A spell can meet that limit if it would cancel many thousands of viewings that have long purposes. It's then refused with a message about `max_change_bytes`, and nothing is saved. Book such a spell a year at a time.

### Earlier releases
Data from earlier releases opens as it is. Once this release has saved to it, going back to an earlier one needs a backup.
- A cancelling from before there were warnings never gets one.
- Someone who stopped being a custodian under an early release may still hold a custodian's viewings, which they can't reschedule. Those stay until they're cancelled, or the person is next given a role other than custodian.

### Photographs
A photograph's metadata can tell where the work is kept, so the server removes it before it saves the file. It keeps the pixels as they are, with their colour profile, transparency and orientation. The rest goes: Exif, XMP, IPTC, comments, thumbnails, makers' own blocks and anything after the picture's end.
- **Photographs that were uploaded before the server began to do this are still sent as they came, with any location.** To clean one, save it from the work's screen and upload it again, or remove it. Backups, and copies that people have already fetched, keep theirs.
- A work has at most one photograph, and only JPEGs and PNGs of up to 3 MB are accepted. WebP, GIF, HEIC and the rest are refused, and so is a file that's cut off or has a part that can't be read. The pixels aren't decoded, so damage among a JPEG's isn't noticed.
- A photograph that an earlier release saved on its side has lost its orientation, so upload the original again.
- Dates, captions and credits go too, so keep the original. So do a phone's motion clip and its extra brightness for HDR screens.
- A place that shows in the picture stays, as would words that someone hid in its pixels or its colour profile.

## What's proved and what's tested
A proved rule holds for every input, while a tested one has only been tried on some. In short, it's proved that no work's counted light passes its allowance, that research never draws on the custodians' portion, that only a conservator corrects a viewing, and that the calls listed below don't tell a researcher who else has asked for a work. The screens, accounts, mail and photographs are mostly only tested. The rest of this section says just where each proof stops.

The proofs are about the server, apart from those of the offers. They all have these gaps:
- **The page is only tested.** That includes sending what was typed, and saying which version of a viewing or a spell was on the screen. So it's proved that the server stops a call that names an old version, but only tested that an outdated screen makes such a call.
- **Counting how many of a spell's days are in each year is only tested.** Every sum of a spell's light relies on that.
- **A call that's "accepted" can still fail to be saved,** as when the disk is full, the change is over 64 MiB or the call panics. It then saves nothing.
- They trust Stet's store and sign-in, and the machine's clock.
- They don't cover data that another release saved. The first start on such data checks its limits, totals and overlaps.

### What no change can break
These are proved for every mutation, even one that's added later, and are checked again on each change (src/rules.stet, src/viewing_rules.stet and src/spell_rules.stet). They work out Benin City's time by themselves, and not by the code's functions.

**Light**
- The light that's counted for a work's viewings and spells in a year never comes to more than that year's allowance.
- Research viewings and spells together never come to more than the part that isn't set aside.
- An overrun that's only reported isn't counted. It closes the work's year, so nobody can reserve a viewing in that year or reschedule one to it. A spell's report closes each year that it has a day in.

**Who changes what**
- Only a conservator changes a work, an allowance, someone else's name or viewing, or a viewing that has begun.
- Only a conservator books, changes or reports a spell.
- A work that has had a viewing or a spell is never removed.

**Viewings**
- People reserve only in their own name and role, and at one of the lamp's four levels. Nobody reserves as a custodian once they've been given another role, even by a call that was already under way.
- Only its holder reschedules a viewing, before it begins and unless it's cancelled. Only a custodian reschedules a custodian's.
- No viewing gets an eleventh rescheduling.
- A viewing is reserved or rescheduled only for a time that's still to come, between 09:00 and 17:00, by the end of next year. Its work is listed, and isn't resting.
- No two viewings of a work are reserved for the same time, unless one is cancelled.
- A viewing starts as reserved, and never goes back to that. It's cancelled only before it begins, and then stays so. It's corrected only by a conservator, once it has finished.
- Only a conservator reports an overrun, on a finished viewing that has no open report. The report stays as it is until a conservator corrects that viewing or withdraws it.
- Each rescheduling, cancelling, correction, report or withdrawal adds one entry to the viewing's history, with who made it and when. A rescheduling's entry has the old time and the new. A correction's, report's or withdrawal's has the figures and a reason. Nothing else changes the history.
- A viewing is never erased or given away. It keeps the work, length, lamp, kind and purpose that it was reserved with.
- Cancelling someone else's viewing records that they haven't been told. Of those who are signed in, only a conservator can change that record.
- Nobody gets a new viewing once they have 10,000 on record.

**Spells**
- A new spell is of a listed work, between today and the end of next year. It's dark if the work is resting, or either of its years is closed.
- A spell never shares a day with its work's viewings or other spells, unless one is cancelled. Booking it changes no viewing but that work's research viewings on its days, so never a custodian's.
- A spell is cancelled only before its first day, and then stays so. Its last day is only brought forward, while it runs, to today at the earliest. Its light is corrected or reported only after its last day. It's never erased or otherwise changed.
- A spell's report stays as it is until a correction or a withdrawal.
- A spell's history begins with its booking. Each change, report or withdrawal adds one entry, with who made it, when, why, and any new figures. Nothing else changes the history or the note.

### What's accepted
A server that refused everything would keep those rules, so the following are proved too (src/entitlements.stet, src/spell_entitlements.stet, src/allowances.stet and share/light.stet). They take it that the viewing or spell exists, that its years are within their limits, and that it's before the year 9999.
- **Reserving, rescheduling and cancelling** are accepted just when NOTES.md allows them, and save the work, time and lamp that were asked for. An outdated rescheduling or cancelling is stopped.
- **A rescheduling** that's refused or stopped changes no viewing or history. One that's accepted changes no other viewing.
- **Correcting a viewing, reporting it and withdrawing its open report** are accepted just when NOTES.md allows them, and save the figures that were asked for. That's proved from a screen that's up to date. Stopping an outdated one is only tested.
- **Light** is refused just when a limit would be broken, and research leaves the custodians all the rest of their portion. Looking up the year's allowance for this is only tested.
- **Booking a spell** saves the work, kind, days, light and note that were asked for. It cancels all that work's viewings on those days and no others, and they're just the ones that the conservator agreed to.
  - With no viewings to cancel, it's accepted just when NOTES.md allows it.
  - With some, it's only tested when it's accepted, that it can use their light, and that it's stopped if one has been rescheduled within its days.
- **Cancelling, shortening, correcting or reporting a spell, and withdrawing its report,** are accepted just when NOTES.md allows them, and save the day or figures that were asked for. An outdated one is stopped.
- **Giving someone a role** other than custodian cancels each viewing that they reserved as a custodian and that hasn't begun, and no other. Making them a custodian cancels and restores nothing. It's only tested when the change is accepted, and that the screen gives the right number. Any other way of giving a role isn't proved, but is checked on every change, and refused if it would leave them such a viewing.
- **Changing an allowance** sets just the work and the years that were asked for. It's only tested when the change is accepted. The proof leaves out past years with nothing on record, and takes it that nothing is saved for a year after next.
- **No allowance changes** when someone edits or rests a work, removes its photograph, or makes a call on a viewing or a spell. That isn't proved of uploading a photograph, changing a role, or listing or removing a work.

### Warnings and invitations
- **Warnings.** It's proved that the viewings which are picked for a warning are just those that are still untold and haven't begun, once their mail is marked as given up or an hour has passed (src/access.stet). It's also proved that sending a cancelling's mail succeeds only if the relay took it (src/notices.stet). It's only tested that a cancelling queues its mail, that the queue then ends the warning, that a refusal is marked, and what the Works screen shows.
- **Invitations.** That each waiting invitation's known sender is an enabled conservator isn't proved, but is checked on every change, which is refused otherwise (src/rules.stet). It's only tested that inviting records the sender, that a withdrawn link stops working, and what People shows and asks.

### What a researcher can learn
A researcher can tell whether a viewing is a custodian's, when it was reserved, and that it has been rescheduled. These are proved (src/secrecy.stet):
- They get the same reply or refusal whoever else holds a viewing, and whatever was written on it or in a spell's note and history, and whoever has yet to be told of a cancelling. Of reports on spells and on other people's viewings, they learn only which years are closed. That covers the catalogue, a work, its viewings and spells, the calendar and register, their own viewings, one viewing or spell, the preview's figures, their account, reserving, rescheduling and cancelling.
- They always get one fixed refusal if they try a conservator's call on a work, an allowance, a viewing, a spell, a report or a warning, or try to load the samples.
- When someone reserves, reschedules, cancels, corrects or reports a viewing, or withdraws its report, their name and words go only in the app's private table. But whoever runs the server can see who called or was mailed, in its log, its mail queue and its stored replies.
- The functions that list spells give a researcher no cancelled one. That the queries use those functions is only tested.

Those proofs leave out mail, fetching and uploading a photograph, signing in, the calls under People, and any export that's added later. It's only tested that a spell's calls keep names and words to its history and note. Nothing checks how long a reply takes.

### What's offered
- **For a viewing** (share/offers.stet), there's an offer for the chosen lamp and for each dimmer one, just when some viewing from that start fits. Each fits the light, the room's hours and the work's other viewings, and no longer one does. It's only tested that the page works from the right light and viewings, and offers nothing on a spell's day or in a closed year.
- **For a spell** (share/spell_terms.stet), the lux on offer fits each year's available light, and no brighter one does. Working out what's available is only tested.

### Everything else is only tested
- Tests check what the page and the queries show, including why something is refused and how much light a report is missing.
- They check that a purpose or a reason is saved as it was typed, and which reason is given when a spell or a change of role cancels a viewing.
- They check that screens and mail give a work's number (src/naming.tests).
- They cover accounts, roles and mail, including that a rescheduling mails nobody.
- They cover photographs, and the removal of their metadata.
- They try two conservators changing one work (src/conflicts.tests), races, lost replies and restarts.

src/model.tests and src/spell_model.tests compare the server with a plain list of bookings and a plain diary of spells, over generated steps. src/invitations.tests and src/notice_model.tests do the same for invitations and warnings. src/preview.tests compares the page's offers with a plain search.

## Working on it
    stet run --watch                                           # serves it at http://127.0.0.1:8081, and follows your edits
    stet prove --thorough && stet test --thorough --scripts    # checks a change
    stet accept                                                # records the saved types, if they've changed
    slow/largest.sh                                            # tries the largest changes, which takes minutes

AGENTS.md says what to keep in mind as you change it. The code is laid out as follows.
- src/state.stet has the saved data, and the rest of its module is in parts.
  - access.stet says who may see and do what, ledgers.stet works out what a year has left, and changes.stet makes the changes.
  - rules.stet, viewing_rules.stet and spell_rules.stet have the rules that every change keeps.
  - allowances.stet, entitlements.stet, spell_entitlements.stet and secrecy.stet are proofs, and specs.stet has the definitions that claims share.
- Most of the other files in src/ are what the page calls. notices.stet also sends a cancelling's mail, and metadata.stet cleans photographs.
- share/ has the sums on light and time, which both the server and the page use.
- site/src/ has the screens, starting from app.stet. Their tests are in src/, beside the calls that they use.

The page uses Stet's look, data table, dialogs, menus, tabs, toasts, combobox, uploads and icons. Spells are in plain lists, as viewings are outside the register. The month, the day's strip and the bar of light are drawn by hand, since there's no part for them. We left extra/zoomable, since a work's one small photograph is for recognising it and not for study.

## Putting it online
Stet's pages are experimental, and `stet doc KNOWN.pages` lists their known bugs.

For a hosting service, run `stet release --verify --target x86_64-linux-gnu` and then `stet deploy docker`, which adds a Dockerfile and out/backup. Ship everything in out/, and give it these settings. `stet doc DEPLOY BACKUPS` has the rest.
- HOST=0.0.0.0 serves other machines, and PORT is 8080 by default. HOSTS lists the names that people call it by, separated by commas, such as notes.example.com or a router's nas.lan or nas.fritz.box. The server refuses any other, apart from an address or a local name such as localhost.
- STET_BEHIND_PROXY=https says that a proxy in front of it handles TLS. With no proxy, as on a local network, set it to `none`. Passwords and cookies then travel unencrypted.
- DATA is the folder that it saves in, which has to be on a disk that lasts. After the first start, set DATA_THERE=1, so that it won't start empty if that disk is missing. Back it up with `out/backup --from FOLDER --to NEW_FOLDER`, and never with cp.
- ADMIN_EMAIL and ADMIN_PASSWORD add a conservator. Use an address that's yours, since its mail can reset the password. If no conservator can sign in, a new address adds another.
- SMTP is the mail relay's HOST:PORT, and SMTP_LOGIN is user:password@HOST if it needs a login. MAIL_FROM is the sender's address, and SITE_URL is where a mail's links lead.
