# Viewing Hours

A viewing calendar for works returned to Benin City. A conservator gives each delicate work a yearly allowance of light, with a portion set aside for the community's custodians. Custodians and researchers reserve viewings, see what each would use, and are offered the longest one under dimmer light when it won't fit. NOTES.md has the rules, who may do what, and the open questions.

## Starting it
It's written in Stet, and needs Node 22.15 or later to run this way or to be tested.

    ADMIN_EMAIL=you@example.com ADMIN_PASSWORD='a long password' stet run --watch

Open http://127.0.0.1:8081 and sign in with those, as the first conservator. List a work, or load the invented samples. Then invite custodians and researchers under People, or give a role to those who join. With no mail settings, each mail is printed. Conservators can demote or disable each other.

    stet prove --thorough && stet test --thorough --scripts    # checks a change
    stet accept                                                # records the saved types, if they've changed

## What's proved and what's tested
These are proved for every mutation, in src/rules.stet, and are checked again on each change:
- No work's viewings in a year come to more than that year's allowance, and its research viewings never come to more than the part that isn't set aside.
- Only a conservator changes a work, an allowance, someone else's viewing, or a viewing that has begun.
- People reserve only in their own name and role, for a time still to come. Telling whether a time has come in Benin City, here and above, is only tested.
- A viewing is never erased, moved or given away, and its work is never removed.
- A new viewing never overlaps the others that are found for its work. That the index finds all of a work's viewings, here and above, is only tested.

These are proved of the functions that decide:
- A researcher's calendar, and their list of a work's viewings, are the same whoever else holds a viewing and whatever was written on it (src/secrecy.stet). That no other reply tells them is only tested, by playing a scene with two different holders.
- A viewing that's within both limits is never refused for its light, and research leaves the custodians all the rest of their portion (share/light.stet).
- The longest viewing worked out for a lamp fits the light, the room's hours and the other viewings that it's given, and no longer one from that start does (share/offers.stet). Which lamps are offered is only tested.

Everything else is only tested: all that the page shows, accounts and roles, mail, photographs, which years a change of allowance covers, and races, lost replies and restarts. The proofs trust Stet's store and sign-in.

## Finding your way
- src/state.stet has the saved data. Its parts are access.stet (who may see and do what), changes.stet and rules.stet. The other files in src/ are what the page calls.
- share/ has the sums on light and time, which both the server and the page use.
- site/src/ has the screens, starting from app.stet. Their tests are in src/, beside the calls that they use.

The page uses Stet's look, data table, dialogs, menus, tabs, toasts, combobox, uploads and icons. The month, the day's strip and the bar of light are drawn by hand, since there's no part for them. We left extra/zoomable, since a work's one small photograph is for recognising it and not for study.

## Putting it online
Stet's pages are experimental, and `stet doc KNOWN.pages` lists their known bugs.

For a hosting service, run `stet release --verify --target x86_64-linux-gnu` and then `stet deploy docker`, which adds a Dockerfile and out/backup. Ship everything in out/, and give it these settings. `stet doc DEPLOY BACKUPS` has the rest.
- HOST=0.0.0.0 serves other machines, and PORT is 8080 by default. HOSTS lists the names that people call it by, separated by commas, such as notes.example.com or a router's nas.lan or nas.fritz.box. The server refuses any other, apart from an address or a local name such as localhost.
- STET_BEHIND_PROXY=https says that a proxy in front of it handles TLS. With no proxy, as on a local network, set it to `none`. Passwords and cookies then travel unencrypted.
- DATA is the folder that it saves in, which has to be on a disk that lasts. After the first start, set DATA_THERE=1, so that it won't start empty if that disk is missing. Back it up with `out/backup --from FOLDER --to NEW_FOLDER`, and never with cp.
- ADMIN_EMAIL and ADMIN_PASSWORD add a conservator. Use an address that's yours, since its mail can reset the password. If no conservator can sign in, a new address adds another.
- SMTP is the mail relay's HOST:PORT, and SMTP_LOGIN is user:password@HOST if it needs a login. MAIL_FROM is the sender's address, and SITE_URL is where a mail's links lead.
