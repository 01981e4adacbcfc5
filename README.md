# Working Week

A deaf employee's meeting calendar, which works out when adjoining meetings need a second sign language interpreter, and when they can share one fee.

- **She** sets the terms, sees which meetings are covered, and checks each month's costs.
- **Colleagues** see the extra cost of a time as they type it, with cheaper times to choose from. Cost never blocks a meeting.
- **Interpreters** claim the stretches that they can work, and are told by email when one changes.

NOTES.md has the rules, and the questions that the brief left open.

## Starting it
    ADMIN_EMAIL=maya@example.com ADMIN_PASSWORD=… stet run --watch

Open http://127.0.0.1:8081, sign in with those, and fill in the Terms screen. Invite colleagues and interpreters from People, or let them in there once they've joined. Until mail is set up, each message is printed in the log. The server also starts with no settings, but then has no owner to let anyone in. `stet run --watch` and `stet test` need Node 22.15 or later.

Start reading at share/stretches.stet, which groups and prices meetings, and src/cover.stet, which decides cover. src/state.stet has the saved data and its rules, src/access.stet says who may see and do what, and site/ is the page.

## What's proved
Of every change that the server can save:
- Nobody but the owner changes the terms, or someone else's meeting.
- No change puts her in two meetings at once.
- Nobody is booked, or has a booking lengthened, by anyone but themselves.
- A day that's over never changes. Working out today's date in her time zone is only tested.

Of the functions that decide:
- Every meeting is in a stretch. There's a sufficient break between any two stretches, and none inside one.
- A stretch is covered exactly when one interpreter spans all of it, or beyond the solo limit, two different ones do.
- A fee is the hourly rate for the minimum period, or for the stretch rounded up to the billing step. A stretch beyond the solo limit costs two fees.
- When bookings are fitted to changed stretches, nobody loses time that's still in a stretch, or keeps time that isn't.
- A time is refused exactly when it's outside working hours, has begun, or overlaps another meeting. So cost never blocks one.
- A stretch that's covered can't be claimed. One that's ahead and isn't covered can be, by any interpreter who isn't on it.
- Only one function opens a meeting's title, place and notes. It does so just for the owner, the colleague who organized it, and an interpreter who is booked during it.

## What's only tested
- That the queries and mutations give those functions the right rows and the right person, and send on their answers. Cover is compared with a plain model over random changes, and other tests look for any way to learn what someone else's meeting is about.
- The extra cost of a time, which is compared with what saving it really does to the week's cost, and the suggested times.
- Which role may add meetings or claim stretches, the updates and their mail, races, lost replies and crashes.
- The page. Its tests read back each screen's figures and lists.

## Ready-made parts
The page uses Stet's look, data_table, dialog, tabs, toasts, menus, combobox, relative_time, avatar and icons. The week and the strip of one day are drawn by hand, since no part places blocks by time.

## Putting it online
Stet's pages are experimental.

For a hosting service, run `stet release --verify --target x86_64-linux-gnu` and then `stet deploy docker`, which adds a Dockerfile and out/backup. Ship everything in out/, and give it these settings. `stet doc DEPLOY BACKUPS` has the rest.
- HOST=0.0.0.0 serves other machines, and PORT is 8080 by default. HOSTS lists the names that people call it by, separated by commas, such as notes.example.com or a router's nas.lan or nas.fritz.box. The server refuses any other, apart from an address or a local name such as localhost.
- STET_BEHIND_PROXY=https says that a proxy in front of it handles TLS. With no proxy, as on a local network, set it to `none`. Passwords and cookies then travel unencrypted.
- DATA is the folder that it saves in, which has to be on a disk that lasts. After the first start, set DATA_THERE=1, so that it won't start empty if that disk is missing. Back it up with `out/backup --from FOLDER --to NEW_FOLDER`, and never with cp.
- ADMIN_EMAIL and ADMIN_PASSWORD add the owner, the first time that they're set. Use her own address, since its mail can reset her password.
- SMTP is the mail relay's HOST:PORT, and SMTP_LOGIN is user:password@HOST if it needs a login. MAIL_FROM is the sender's address, and SITE_URL is where a mail's links lead.
