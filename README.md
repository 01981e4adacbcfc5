# Working Week

A deaf employee's meeting calendar, which works out when adjoining meetings need a second sign language interpreter, and when they can share one fee.

- **She** sets the terms, sees which meetings are covered, and checks each month's costs.
- **Colleagues** see the extra cost of a time as they type it, with cheaper times to choose from. They can add a weekly meeting for up to 26 weeks at once, and see each date's cost and the total first. Cost never blocks a meeting.
- **Interpreters** claim the stretches that they can work, one or several at a time, see first what that adds to their pay, and are told by email when one changes.

If she turns sharing on, an interpreter's bookings in a row are paid as one visit whenever that costs less. Quotes and each stretch's cost are a plan, in which one interpreter takes the whole day and a second joins for the pairs. **What she really pays depends on who claims what.** Three half hours that are planned at $120 cost $360 if three people claim one each. Her Costs screen has the planned cost, the booked fees and what's owed, which is the figure to check an invoice against.

NOTES.md has the rules.

## Limits
- The app can't know whether someone really came. Booked time that has passed is paid for, so an interpreter who never came, and is released after the start, still has at least the minimum fee.
- If an interpreter drops out of a stretch that has begun, or a late addition makes it need a pair, nobody new can be booked for it through the app.
- One person's emails go in order, so while the relay keeps putting one off, their later ones wait, for up to three days each. Their Updates screen doesn't wait.
- Any interpreter can read an uncovered meeting by claiming it and withdrawing. She's told that they withdrew.
- With sharing on, a booking's fee changes when an earlier one of theirs that day does. They're told of that change, and not of the new fee.
- If one of several weeks is taken, none is added. Once they're added there's no series, so ending a weekly meeting means canceling each week.
- She should change the time zone before she travels, since that's refused while a meeting falls between the two clocks.
- She can't change her email address.
- There's no limit on a colleague's meetings or changes. Each save mails her, and a script can add thousands in seconds. She can disable its account, but has to cancel them one at a time.

## Starting it
    ADMIN_EMAIL=maya@example.com ADMIN_PASSWORD=… stet run --watch

Open http://127.0.0.1:8081, sign in with those, and fill in the Terms screen. Invite colleagues and interpreters from People, or let them in there once they've joined. Until mail is set up, each message is printed in the log. The server also starts with no settings, but then has no owner to let anyone in. `stet run --watch` and `stet test` need Node 22.15 or later.

Start reading at share/stretches.stet, which groups and prices meetings, share/visits.stet, which works out an interpreter's pay, and src/cover.stet, which decides cover. src/state.stet has the saved data and its rules, with their details in src/day_rules.stet, src/access.stet says who may see and do what, and site/ is the page.

## What's proved
Here, cost always means the planned cost, and pay means what an interpreter gets for their own bookings.

### Whatever is saved
These hold for every change, even by code that's added later. They're also checked as each change is saved.
- Nobody is given the owner's role once she has been set up.
- Only the owner changes the terms, or someone else's meeting. Only she and colleagues change meetings at all.
- She's never in two meetings at once.
- Only an interpreter can be booked, and only by their own claim. A claim is for all of a stretch that isn't covered or over.
- Once a stretch has begun, only someone who is booked for its start can claim it. Whoever is then taken off it is recorded as having left, on all the time that they keep there, and nobody with such a record in a stretch can claim it.
- A claim of a stretch that's all remote is for remote work only, and any other claim is for any venue. Only a new claim by the same interpreter changes that.
- Every booking lies inside a stretch, however the meetings or the terms change.
- While a stretch still has someone's booked time, only they or the owner can take them off it. Nobody can once that time has passed.
- A day that's over never changes, and keeps its terms. The same goes for a meeting that has begun, and none is added at a time that has passed.
- A new time zone doesn't change which meetings and bookings have begun or are over, or any meeting's terms.

### Adding, changing and claiming
- Cost never blocks a meeting. The owner or a colleague can add one exactly when its time is within working hours, is still ahead, and overlaps no other. They can add several weeks exactly when they could add each.
- The same goes for changing a meeting, if they may change it, it hasn't begun, and nobody has changed it since they opened it.
- A quote gives a price just for a time that could be saved. Adding a meeting there, or giving one that time or format, changes the cost by exactly that price. The meeting is then in the stretch that the quote showed, and is covered or not as the quote said.
- Several weeks are listed seven days apart, each with its own quote, and have a total just when all could be saved. Saving adds a meeting at that time and in that format on each date, changes the cost by exactly the total, and changes no other day.
- Changing or canceling a meeting leaves every other meeting's time and details as they were. That includes its other weeks. Cost and cover can change only on its old day and its new one.
- At most three other times are suggested. Each is free, between 9:00 and 17:00, of the same length, and quoted in the same way. If the proposed time could be saved, each costs less, or costs the same and is quoted as taking cover from fewer meetings.
- No suggested time is in a stretch that has begun, unless it's quoted as covered. A proposed time is quoted as too late for anyone new exactly when its stretch has begun and it isn't quoted as covered.
- Once a claim is accepted, the interpreter counts toward the cover of each stretch in it, and their pay for the day changes by exactly the amount that they agreed to. With sharing on, a claim lowers nobody's pay.
- New terms apply from today, or from tomorrow if one of today's meetings has begun, and to no earlier day.
- Disabling an interpreter, or making them a colleague, leaves them no booking that isn't over.
- Neither a claim nor new terms cost anyone booked time that a stretch still has.

### The sums and decisions behind those
Each of these is proved of the function that works it out. Beyond what's said above, it's only tested that the screens and saves use its answer.
- Every meeting is in a stretch. There's a sufficient break between any two stretches, and none inside one.
- A stretch is covered exactly when one interpreter spans all of it, or beyond the solo limit, two different ones do. While it has a meeting on site, nobody counts who agreed only to remote work.
- A visit is paid at the hourly rate, for the minimum period, or if it's longer, for all of it rounded up to the billing step. With sharing off, each booking is a visit.
- With sharing on, an interpreter's pay for a day is the cheapest way to group their bookings into visits. That's never more than with sharing off, and never less than any one booking would pay alone.
- A booking's fee is what it adds to their earlier ones that day, so the fees add up to their pay.
- A day costs the pay of one interpreter who takes every stretch, and of a second who takes those that need a pair. Sharing never makes that more.
- A meeting in a stretch's gap costs nothing.
- With sharing off, a meeting adds the cost of its stretch, less that of the stretches which it joins. With sharing on, it never makes the day cheaper, and if it joins none, it adds at most its own fees.
- When stretches change, each booking keeps the time that's still in one, and gives up the rest.
- An interpreter can claim any stretch that isn't covered or over, unless they already count toward it or have left it. Once it has begun, they also have to have been booked for its start.
- Withdrawing or being released ends their time to come in that stretch. Neither that, nor disabling them or changing their role, takes needed time from anyone else.
- A second owner can't be set up.
- A colleague is given no booking's fee or billed time in the week, the month or the list of stretches.
- A meeting's title, place and notes are opened only for the owner, the colleague who organized it, and an interpreter who is booked during it. No other function can open them.

### Where the proofs stop
- They say what's true of a quote, a claim, a cancellation or new terms that go through. That a proper request for one isn't refused is only tested.
- It's only tested that canceling removes the meeting, and that a title, a place, notes and terms are saved as they were typed.
- They rely on three lookups that are only tested: the time on her clock, which meeting is being changed, and whether it was covered beforehand. So the warning that a change would take a meeting's own cover is only partly proved.
- The rule that records someone's leaving only looks at a booking that's still all inside one stretch. That covers every way of leaving today, but wouldn't cover a change that also cut that booking by moving a meeting.
- A quote holds for the calendar as it was when it was given. If someone else changes it before the save, the cost may differ.
- A day is over by her present time zone, so a move west can give yesterday its last hours back.
- The currency is only a label, and isn't one of the terms that the past keeps.
- They say nothing of a call that stops on an internal error, or that the server refuses because it's full. They trust Stet's libraries to store the data and to say who is calling.
- They don't cover data that another release saved. A new release checks that for clashes and for bookings outside a stretch, and doesn't start if it finds one.

## What's only tested
- What the week, the month and the list of stretches show, and that a valid claim, withdrawal, cancellation or new zone is accepted. These are compared with a plain calendar, which is a second, simpler version of the rules, over random changes, while days pass and roles change.
- That those screens give each stretch and booking its own share of the cost, how billed time is divided, that a tie goes to the fewest minutes, and what's marked as sharing a fee. These are compared with trying every split.
- That the record of someone's leaving keeps them off a stretch through later changes to its meetings, and off no other. This is compared with the plain calendar too.
- That an interpreter's updates say what they're booked for and whether it counts, and only ask for a claim that they may make. After each random change, what a reader of just those updates would believe is compared with the plain calendar.
- That each person's emails are their updates, in order, through outages, restarts, crashes and refused addresses, and that one address holds up no other.
- That each of several weeks has the same title, place and notes, that a refused save adds none of them, and that she gets one update and one email.
- How many other meetings a time or several weeks would take cover from, and that the suggested times are the best ones on the right days. These are compared with the same plain calendar. The reason that a quote gives has cases by hand.
- That no reply shows what someone else's meeting is about, or who organized it, or tells a colleague of their interpreter's other bookings. Scenes are played twice with only that changed, and the replies compared. They don't compare mail or timing.
- Which interpreters a colleague is shown, that she's warned of each meeting that someone else's change leaves without its cover, that she hears of every withdrawal, that an interpreter hears of a new venue, and who is told of new terms. These are compared with the plain calendar too.
- That only the owner gives out roles, that nobody claims a time or a fee they haven't seen, that a refused claim books none of its stretches, the other updates, races, lost replies and crashes.
- The page, which adds up the month's planned cost, booked fees and what's owed. Its tests read back each screen's figures and lists, the warning that a stretch has begun, and that a slot's form keeps its date and start at any hour.

## Ready-made parts
The page uses Stet's look, data_table, dialog, tabs, toasts, menus, combobox, relative_time, avatar and icons. The week and the strip of one day are drawn by hand, since no part places blocks by time. Stretches are chosen with plain checkboxes, and not data_table's selection, since they're cards.

## Putting it online
Stet's pages are experimental.

For a hosting service, run `stet release --verify --target x86_64-linux-gnu` and then `stet deploy docker`, which adds a Dockerfile and out/backup. Ship everything in out/, and give it these settings. `stet doc DEPLOY BACKUPS` has the rest.
- HOST=0.0.0.0 serves other machines, and PORT is 8080 by default. HOSTS lists the names that people call it by, separated by commas, such as notes.example.com or a router's nas.lan or nas.fritz.box. The server refuses any other, apart from an address or a local name such as localhost.
- STET_BEHIND_PROXY=https says that a proxy in front of it handles TLS. With no proxy, as on a local network, set it to `none`. Passwords and cookies then travel unencrypted.
- DATA is the folder that it saves in, which has to be on a disk that lasts. After the first start, set DATA_THERE=1, so that it won't start empty if that disk is missing. Back it up with `out/backup --from FOLDER --to NEW_FOLDER`, and never with cp.
- ADMIN_EMAIL and ADMIN_PASSWORD add the owner, the first time that they're set. Use her own address, since its mail can reset her password. A start with another address adds nobody, and logs a warning.
- SMTP is the mail relay's HOST:PORT, and SMTP_LOGIN is user:password@HOST if it needs a login. MAIL_FROM is the sender's address, and SITE_URL is where a mail's links lead.
