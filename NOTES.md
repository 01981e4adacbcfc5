# Notes

## Open questions
None.

## Rules that must always hold

### Who may see and do what
One server holds one person's calendar.

| Person | Sees | Does |
|-|-|-|
| The owner, whose calendar it is | Everything | Sets the terms, lets people in, adds, changes or cancels any meeting, and releases an interpreter |
| A colleague | When she's busy, what each stretch costs and whether it's covered. For their own meetings, the details and who is interpreting | Adds meetings, and changes or cancels their own |
| An interpreter | Each stretch, its fee and who is on it. The details of the meetings that they're booked for | Claims a stretch, and withdraws from it |
| Someone who has joined, and is waiting | Their own account | Waits for her to let them in |

- A colleague never sees the title, place, notes or organizer of someone else's meeting, and can't change or cancel it.
- A colleague is given no interpreter's fee or billed time, since those hint at other bookings.
- Only the owner sets the terms and gives out roles.
- There's never a second owner.
- Only an interpreter can be booked, and only the owner takes someone else off time that a stretch still has.

### Stretches and cost
- Meetings without a sufficient break between them are one stretch. A break of exactly the sufficient length is enough.
- A stretch runs from its first meeting's start to its last one's end, with the short gaps counted.
- A stretch beyond the solo limit needs two interpreters. One of exactly that length needs one.
- An interpreter's bookings on one day are paid as visits. Nothing is shared between people or days. With sharing off, each booking is a visit.
- A visit is paid from its first start to its last end, waiting included. That's the minimum period, or if it's longer than that, all of it, rounded up to the billing step.
- With sharing on, a visit is one or more of their bookings in a row, and their fees for a day add up to the cheapest split into visits. That's never more than with it off, and pays for all their booked time and at least the minimum.
- With sharing on, a claim never lowers anyone's pay.
- Waiting is paid, but isn't booked. It covers no meeting, and lets nobody read one.
- The extra cost of a time is what the calendar would cost with it, less what it costs now. It may be nothing, or a saving. A quote is exactly what saving changes the calendar's cost by, and so is the total for several weeks.
- Cost never blocks a meeting. Nor does the lack of an interpreter.
- No suggestion is for a stretch that has begun and wouldn't be covered. That never blocks a meeting.
- She is never in two meetings at once.
- Changing or canceling one week's meeting leaves the other weeks as they were.

### Cover
- A stretch is covered only when as many interpreters as it needs each span all of it. Two who each have half don't cover it, and nobody counts twice.
- A meeting is covered when its stretch is.
- Nobody counts as cover for a meeting on site after agreeing only to remote work.
- Nobody is booked for time that they didn't agree to. If a stretch grows, its interpreters have to claim it again.
- Every booking lies inside a stretch, so a meeting that's added later never looks covered by time that was given back.
- Nobody can claim a stretch that's already covered.
- An interpreter who has left doesn't count as cover.
- Nobody rejoins a stretch that they left after it began.
- Unless they're disabled, an interpreter's emails, read in order, say what others' changes have left them booked for, and whether it counts.

### The past
- A day that's over never changes, and keeps the terms that it had.
- A new time zone never changes whether a meeting or a booking has begun or is over, or any meeting's terms.
- A meeting's terms never change once it has begun.
- A meeting that has begun can't be changed or canceled, and none can be added at a time that has passed.
- Nobody is put on a stretch that's over.
- Nobody loses booked time that has passed and is still in a stretch.

## Other rules
- Every time is by the owner's clock, in the zone that she has set, and UTC until then. Changing the zone leaves each meeting at the same time on the clock. If it's still yesterday there, that day is today again for the hours that it has left. It takes her latest terms only if it has no meetings.
- A new zone is refused while a meeting falls between the old clock and the new one, even the first time.
- New terms start today, or tomorrow once any of today's meetings has begun, and apply to every later day. The Terms screen says which before she saves. While new terms are waiting, it shows everyone those and their first day, and saving again replaces them. Until she has set any, they're 60 an hour for at least two hours, in steps of 15 minutes, with a solo limit of an hour, a break of 15 minutes and sharing off. It's also off in terms that were saved before it existed.
- A meeting is at least five minutes long, and falls between 5:00 and 23:00, so the night is always a sufficient break and a stretch belongs to one day. Only that, the clock and an overlap with another meeting can refuse a time.
- A slot in the week opens the form on its own date and start, at any hour, and those stay until they're changed. If that time has passed by the save, it's refused. The New meeting button offers the next whole hour from 9:00 to 16:00 today, or else 10:00 tomorrow. In a later week, it offers 10:00 on Monday.
- A new or repeated meeting is added for 1 to 26 weeks, on the same weekday and at the same time on her clock, with the same length, details and organizer. If one of the weeks is taken, none is added, and the form marks the dates that are taken. There's no series afterward, so each is changed, canceled and claimed by itself.
- For more than one week, the form lists each date with its extra cost, by that date's own terms, and marks those that share a fee. It gives the total, and how many other meetings would lose cover in all, unless one of the dates can't be had. The drawing of the day and the suggestions are about the first date alone, and choosing one keeps the number of weeks.
- There's no fee for canceling late. Time that no meeting needs any more is given back to the interpreter, and costs nothing.
- Up to three other times are suggested, from 9:00 to 17:00 on that day (or today, if it's over) or a weekday in the next six days, and at most one on each day. One is only suggested if it costs less, or costs the same and takes cover from fewer meetings, or if the proposed time can't be had. A meeting that has begun gets no quote and no suggestions.
- A time whose stretch would already have begun is only suggested if those who are booked would cover it. That day's best remaining time is considered instead. If such a time is typed, for a new meeting or a move, the form warns that nobody new can join that stretch. The warning doesn't change which other times count as better.
- When a change would take a meeting's own cover, the form says so, and how many others would lose theirs. It counts as one more meeting that loses cover when suggestions are chosen and ordered, and such a suggestion is marked. It never blocks the change.
- Before they claim a stretch, an interpreter sees its times, how much it would change their pay for that day, and whether it's on site or remote. That may be nothing, or with sharing off a loss, when one booking replaces two. They see what a meeting is about once they're booked for it.
- An interpreter claims all of a stretch, at the time, zone, fee, currency and venue that they saw, and for the change in pay that they saw. Once it has begun, only someone who was booked for its start can claim the rest, so nobody new steps in. They can withdraw, or be released, until their booking is over.
- They can claim several of one day's stretches at once, with sharing on or off, and get all or none. Each has to be one that they could claim alone, and keeps its own venue. The claim is refused if any is no longer as they saw it, which includes what it would add alone, or if what they add together has changed. They choose them on Your work. If one can no longer be claimed, the page says so and they clear their choice, which their own claim or withdrawal on that day also does.
- Someone who claims a stretch that's all remote has agreed only to remote work. While it has any meeting on site, they stay booked with their fee, but don't count, and they or others can claim it. If it's all remote again, they count again. A claim of an on-site or mixed stretch counts for any venue, as does a booking that was saved before venues were recorded. A new claim replaces whatever they had agreed to in that stretch.
- A new fee or zone is only told, and needs no new claim.
- Quotes and suggestions go by the format in the form. A colleague may guess a stretch's venue from its cover, but isn't shown it.
- When a stretch shrinks or splits, its bookings are cut down to fit, and stay that way. An interpreter who is no longer needed for the time that's left stays booked until they withdraw or the owner releases them.
- A day's planned cost counts every seat, filled or not. It's the pay of one interpreter who takes every stretch, plus that of a second who takes every stretch that needs a pair. A stretch's cost is what it adds to that day's earlier stretches. Quotes and suggestions use this cost.
- An interpreter's fees are for the time that they're booked for, whatever its venue, whether or not it counts as cover, and even if their stretch has outgrown it. A booking's fee is their pay for it and their earlier bookings that day, less their pay for the earlier ones alone. Billed time is divided likewise. Of the splits that cost least, the one that bills the fewest minutes is used.
- A stretch, a booking or a proposed time that costs less than it would alone is marked as sharing a fee. That includes a proposed time that joins a stretch while sharing is off. A move is marked by what it adds at its new time, and not by what it saves at its old one.
- The owner sees a month's planned cost, its booked fees and what's owed, which is the fees of bookings that are over. She sees the last two for each interpreter, and each sees their own. The month's table says "Planned time" and "Planned cost" for her and for colleagues, and "Billed" and "Amount" for an interpreter.
- Once a booking has begun, withdrawing, release, disabling and a change of role all end it at that minute. Any time that has passed stays, and is paid like any booking of that length. They can still read the meetings in that time.
- Whoever is taken off a stretch that has begun, in any of those ways, can't claim it again, even if they were between two of their bookings. If a later part of it becomes a stretch of its own, they may claim that. Someone who had no time to come in a stretch isn't taken off it by being disabled or made a colleague.
- Disabling an interpreter, or making them a colleague, ends all of their bookings that aren't over. A disabled colleague's meetings stay, for the owner to cancel.
- The currency is only a label. Changing it converts nothing, and relabels earlier months too.
- A fee is rounded to the nearest cent, for each visit.
- People are told of others' changes, in the app for at least 90 days and by email, with times but never titles. An interpreter hears when a booking is canceled, released or shortened, when it stops counting or counts again, when a meeting in it changes, of new terms for a day that they're booked on, and of a new currency. A new zone is told to everyone who has a meeting or a booking to come. The owner hears of each colleague's change to a meeting, of every withdrawal with its name and time, and when a stretch loses its cover or a meeting is moved out of its own. Several weeks that are added at once are one update and one email, with the time and the dates, though lost cover and changed bookings are still told for each day. An organizer hears when the owner changes their meeting.
- When a booking loses time, its interpreter is told all that's left, and then of each piece that has stopped counting or counts again. Someone who is released partway is told which time has gone, since the rest has passed.
- When a booking is outgrown, or a meeting on site stops it from counting, its interpreter is asked to claim the stretch only if they may at that moment. Otherwise they're told that they're still booked, but no longer count as its cover. They hear one or the other again whenever that longer stretch's times change, but not when someone else claims it or withdraws. Someone who has left the stretch hears neither.
- When someone else's change makes a booking that isn't over count again, by its time or its venue, its interpreter is told that it needs no new claim. That's so even if others now cover the stretch too.
- Each person's emails go in the order of their updates, also after an outage or a restart, so one that the relay puts off holds back that person's later ones, and nobody else's. It's tried again at once when they get a new update. It's given up, and logged, if the relay refuses it or it has failed for three days, and the next is then sent. One may come twice in a row, if the relay took it and didn't confirm that.
