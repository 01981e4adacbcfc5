# Working Week

Working Week is the meeting calendar of one deaf employee, who is its **owner**. Sign language interpreters charge for a minimum period, and work in pairs when a job runs long, so the time that a colleague picks for a meeting can add a whole fee, or cost nothing. This app shows that before the meeting is added, and shows the owner which of her meetings have an interpreter.

- **The owner** sets the terms, lets people in, sees which meetings are covered, and checks each month's costs.
- **Colleagues** add meetings, for one week or up to 26. They see the extra cost of a time as they type it, with cheaper times to choose from. Cost never blocks a meeting.
- **Interpreters** choose the work that they can do, see first what it adds to their pay, and are told by email when it changes.

## The words that it uses
- A **stretch** is a run of meetings with no sufficient break between them. It's staffed and priced as one job, and a meeting by itself is a stretch too.
- The **terms** are the owner's settings for that. The usual ones are $60 an hour for each interpreter, for at least two hours and then in steps of 15 minutes. A sufficient break is 15 minutes, and the **solo limit** is an hour, so a longer stretch needs two interpreters.
- An interpreter **claims** a stretch to take it on, which gives them a **booking** for that time. They can **withdraw** from it, and the owner can **release** them.
- A stretch is **covered** when as many interpreters as it needs are each booked for all of it. If it then grows, it loses its cover until it's claimed again.
- A **quote** is what a proposed time would add to the **planned cost**, which supposes that one interpreter takes all of a day's stretches and a second joins for the long ones.
- Interpreters are paid by the **visit**. With **sharing** off, as it usually is, each booking is a visit. With it on, someone's bookings in a row are paid as one visit whenever that costs less.

**What the owner really pays depends on who claims what.** With sharing on, three nearby half hours that are planned at $120 cost $360 if three people claim one each. Her Costs screen has the planned cost, the booked fees and what's owed. What's owed is the figure to check an invoice against.

## Trying it
With Stet installed, start the server from this folder. It creates the owner's account, and saves the calendar in a new folder, data/.

    ADMIN_EMAIL=maya@example.com ADMIN_PASSWORD=a-long-password stet run

1. Open http://127.0.0.1:8080, and sign in with that address and password. The calendar is empty, and has the usual terms.
2. Press the arrow for the next week, and then **New meeting**. The form offers 30 minutes at 10:00 on Monday, and quotes **$120 extra**, which is one interpreter's minimum. Type the title Stand-up, and press **Add meeting**.
3. Press **New meeting** again, type the title Retro, and change Start to 10:30. The quote is **No extra cost**, since the two meetings make one stretch of an hour.
4. Change Minutes to 45. The quote is now **$120 extra**, since the stretch would need a second interpreter. Change it back to 30, and press **Add meeting**. The week costs **$120**, and **0 of 2** meetings are covered.
5. Go to **People**, and invite Ivy, at ivy@example.com, as an interpreter. Mail isn't set up, so the server prints her link in the terminal. Open that link in a private window, choose a password, and sign in as Ivy.
6. As Ivy, go to **Your work**. Monday's stretch from 10:00 to 11:00 says **Adds $120**. Press **Claim**.
7. As Maya, go back to next week. The stretch is covered, and so are **2 of 2** meetings. **Costs**, for that Monday's month, has a planned cost of **$120**, booked fees of **$120**, and **$0** owed, since the work is still to come.

For real use, first set your name, time zone and terms on the Terms screen. People can also create their own accounts, and then wait until the owner lets them in from People.

NOTES.md has the exact rules, and AGENTS.md has a map of the code. `stet prove` checks the proofs, `stet test` runs the tests, and `stet run --watch` serves the app on port 8081 as you edit it. The last two need Node 22.15 or later.

## What's proved
Stet's prover has shown these for every calendar and every input. Cost here means the planned cost. These six matter most.

1. **A stretch is covered only when enough interpreters each span all of it.** That takes two different people beyond the solo limit, and nobody counts for a meeting on site who agreed only to remote work. That the screens show this answer is only tested.
2. **A quote is exact.** Adding or moving a meeting changes the cost by just what was quoted, and leaves the meeting covered or not as the quote said. Adding several weeks changes the cost by just their total.
3. **Cost never blocks a meeting.** The owner or a colleague can add one exactly when its time is between 5:00 and 23:00, is still ahead, and overlaps no other. The owner is never in two meetings at once.
4. **Colleagues can change only their own meetings.** A meeting's title, place and notes are opened only for the owner, its organizer, and an interpreter who is booked during it. That no reply gives them away by another route is only tested.
5. **Nobody is booked for time that they didn't agree to,** and a claim changes their pay by exactly the amount that they were shown.
6. **The past doesn't change.** A day that's over, and a meeting that has begun, keep their times and their terms. Nobody loses booked time that has passed and is still in a stretch.

### The rest of what's proved
**Of every change that's saved,** even by code that's added later:
- There's never a second owner, and only the owner changes the terms. Only she and colleagues change meetings, and none is added at a time that has passed.
- Only an interpreter is booked. Their claim is for all of a stretch that isn't covered or over, and is for remote work only just when that stretch is all remote.
- Every booking lies inside a stretch. While a stretch still has someone's booked time, only they or the owner can take them off it.
- Once a stretch has begun, only someone who is booked for its start can claim it. Whoever is then taken off it is recorded as having left, and nobody with that record in a stretch can claim it.
- A new time zone doesn't change what has begun or is over, or any meeting's terms.

**Of meetings and quotes:**
- A time is quoted just when it could be saved, and several weeks have a total just when each could be. Saving those adds a meeting on each date, seven days apart, and changes no other day.
- Only its new time can refuse a change to a meeting, if the caller may change it, it hasn't begun, and nobody else has changed it meanwhile. Changing or canceling one leaves every other meeting as it was.
- At most three other times are suggested. Each is free, between 9:00 and 17:00, and of the same length. If the proposed time could be saved, each costs less, or costs the same and is quoted as taking cover from fewer meetings.
- A time whose stretch has begun, and which isn't quoted as covered, is never suggested. A proposed time is marked as too late in just that case.

**Of bookings and terms:**
- Once a claim is accepted, the interpreter counts toward the cover of each stretch in it. With sharing on, it lowers nobody's pay.
- Withdrawing or being released ends someone's time to come in that stretch. Disabling an interpreter, or making them a colleague, ends all of their time to come.
- New terms apply from today, or from tomorrow if one of today's meetings has begun. Neither they nor a claim cost anyone booked time that a stretch still has.

**Of the functions that work things out.** Beyond what's said above, it's only tested that the screens and saves use their answers.
- Every meeting is in a stretch, and there's a sufficient break between any two stretches and none inside one. When stretches change, each booking keeps the time that's still in one.
- A visit is paid at the hourly rate, for the minimum period, or if it's longer, for all of it rounded up to the billing step. With sharing on, a day's pay is the cheapest way to group the bookings into visits. The bookings' fees add up to that pay.
- A day costs the pay of one interpreter who takes every stretch, and of a second who takes those that need a pair. Sharing never makes that more, and a meeting in a stretch's gap costs nothing.
- An interpreter may claim any stretch that's ahead and isn't covered, unless they already count toward it or have left it.
- The week, the month and the list of stretches give a colleague no booking's fee or billed time.

### Where the proofs stop
- They say what's true of a quote, a claim, a cancellation or new terms that go through. That a proper request for one isn't refused is only tested.
- They rely on three lookups that are only tested: the time on the owner's clock, which meeting is being changed, and whether it was covered beforehand.
- A quote holds for the calendar as it was when it was given. If someone else changes it before the save, the cost may differ.
- A day is over by the owner's present time zone, so a move west can give yesterday its last hours back. The currency isn't one of the terms that the past keeps.
- The rule that records someone's leaving only looks at a booking that's still all inside one stretch. That covers every way of leaving today, but wouldn't cover a change that also cut that booking by moving a meeting.
- They say nothing of a call that stops on an internal error, or that the server refuses because it's full. They trust Stet's libraries to store the data and to say who is calling.
- They don't cover data that another release saved. A new release checks that for clashes and for bookings outside a stretch, and doesn't start if it finds one.

## What's only tested
- **What each person is shown.** Random changes are played on the server and on a plain calendar, which is a second, simpler version of the rules, while days pass and roles change. Both have to accept the same changes, and give the same stretches, cover, costs, fees and suggested times.
- **Who is told what.** After each of those changes, someone who reads only their updates has to know what they're booked for and whether it counts. The owner has to hear of each withdrawal, and of each meeting that someone else leaves without its cover.
- **That each person's emails are their updates, in order,** through outages, restarts, crashes and refused addresses.
- **That no reply shows what someone else's meeting is about,** or who organized it, or tells a colleague of their interpreter's other bookings. Scenes are played twice with only that changed, and the replies are compared. Mail and timing aren't.
- **That what's typed is what's saved,** that canceling removes the meeting, and that a refused save or claim changes nothing.
- **Accounts and roles, races between people, lost replies and crashes.** These have scenes that were written by hand.
- **The page.** Its tests read back each screen's figures, lists and warnings, including the month's totals, which the page adds up. The example above is one of those tests.

## Limits
**Bookings**
- The app can't know whether someone really came. Booked time that has passed is paid for, so an interpreter who never came, and is released after the start, still has at least the minimum fee.
- If an interpreter drops out of a stretch that has begun, or a late addition makes it need a pair, nobody new can be booked for it through the app.
- Someone who was booked for a stretch's start can claim all of it once it has grown, including hours that have passed, and the owner isn't told.
- Someone who is released before a stretch begins can claim it again.
- Any interpreter can read an uncovered meeting by claiming it and withdrawing. The owner is told that they withdrew.

**Terms and fees**
- New terms can take away a stretch's cover, and reprice bookings that were already agreed, with no warning to the owner.
- With sharing on, a booking's fee changes when an earlier one of theirs that day does. They're told of that change, and not of the new fee.
- The currency is only a label. Changing it converts nothing, and relabels earlier months too.
- The owner should change the time zone before she travels, since that's refused while a meeting falls between the two clocks.

**Meetings**
- If one of several weeks is taken, none is added. Once they're added there's no series, so each week is changed, canceled and claimed by itself.
- There's no limit on a colleague's meetings or changes. Each save mails the owner, and a script can add thousands in seconds. She can disable its account, but its meetings stay until she cancels them one at a time.

**Accounts and email**
- A disabled interpreter gets no email that their bookings have ended, so the owner has to tell them.
- If the owner creates an account before ADMIN_EMAIL is set, that address can't become the owner's. She then needs another address, or an empty data folder.
- The owner can't change her email address.
- One person's emails go in order, so while the mail relay keeps putting one off, their later ones wait, for up to three days each. Their Updates screen doesn't wait.

## Ready-made parts
The page uses Stet's look, data_table, dialog, tabs, toasts, menus, combobox, relative_time, avatar and icons. The week and the strip of one day are drawn by hand, since no part places blocks by time. Stretches are chosen with plain checkboxes, and not data_table's selection, since they're cards.

## Putting it online
Stet's pages are experimental.

For a hosting service, run `stet release --verify --target x86_64-linux-gnu` and then `stet deploy docker`, which adds a Dockerfile and out/backup. Ship everything in out/, and give it these settings. `stet doc DEPLOY BACKUPS` has the rest.
- HOST=0.0.0.0 serves other machines, and PORT is 8080 by default. HOSTS lists the names that people call it by, separated by commas, such as notes.example.com or a router's nas.lan or nas.fritz.box. The server refuses any other, apart from an address or a local name such as localhost.
- STET_BEHIND_PROXY=https says that a proxy in front of it handles TLS. With no proxy, as on a local network, set it to `none`. Passwords and cookies then travel unencrypted.
- DATA is the folder that it saves in, which has to be on a disk that lasts. After the first start, set DATA_THERE=1, so that it won't start empty if that disk is missing. Back it up with `out/backup --from FOLDER --to NEW_FOLDER`, and never with cp.
- ADMIN_EMAIL and ADMIN_PASSWORD add the owner, the first time that they're set. Use her own address, since its mail can reset her password. A start with another address adds nobody, and logs a warning.
- SMTP is the mail relay's HOST:PORT, and SMTP_LOGIN is user:password@HOST if it needs a login. MAIL_FROM is the sender's address, and SITE_URL is where a mail's links lead.
