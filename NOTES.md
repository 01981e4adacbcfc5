# Notes

README.md explains the words that are used here.

## Open questions
None.

## Rules that must always hold

### Who may see and do what
One server holds one person's calendar, and there's never a second owner.

| Person | Sees | Does |
|-|-|-|
| The owner | Everything | Sets the terms, gives out roles, adds, changes or cancels any meeting, and releases an interpreter |
| A colleague | When she's busy, what each stretch costs and whether it's covered. For their own meetings, the details and who is interpreting | Adds meetings, and changes or cancels their own |
| An interpreter | Each stretch, its fee and who is on it. The details of the meetings that they're booked for | Claims a stretch, and withdraws from it |
| Someone who has joined, and is waiting | Their own account | Waits for her to let them in |

- Only the people that the table names may do each of those things, and only an interpreter can be booked.
- A colleague never sees the title, place, notes or organizer of someone else's meeting. Nor are they given any interpreter's fee or billed time, since those hint at other bookings.

### Stretches and cost
- Meetings without a sufficient break between them are one stretch, from the first one's start to the last one's end. A break of exactly the sufficient length is enough.
- A stretch beyond the solo limit needs two interpreters. One of exactly that length needs one.
- An interpreter's bookings on one day are paid as visits, and nothing is shared between people or days. A visit is paid from its first start to its last end, waiting included. That's the minimum period, or if it's longer, all of it, rounded up to the billing step.
- With sharing off, each booking is a visit. With it on, their pay is the cheapest split of their bookings into visits. That's never more than with it off, pays for all their booked time and at least the minimum, and is never lowered by a claim.
- Waiting is paid, but isn't booked. It covers no meeting, and lets nobody read one.
- A quote is exactly what saving changes the calendar's planned cost by, and so is the total for several weeks. It may be nothing, or a saving.
- No suggestion is for a stretch that has begun and wouldn't be covered.
- Neither cost nor the lack of an interpreter ever blocks a meeting.
- She is never in two meetings at once.
- Changing or canceling one week's meeting leaves the other weeks as they were.

### Cover
- A stretch, and each meeting in it, is covered only when as many interpreters as it needs each span all of it. Two who each have half don't cover it, and nobody counts twice.
- Nobody counts as cover for a meeting on site after agreeing only to remote work.
- Nobody is booked for time that they didn't agree to. If a stretch grows, its interpreters have to claim it again.
- Every booking lies inside a stretch, so a meeting that's added later never looks covered by time that was given back.
- Nobody can claim a stretch that's already covered, or is over.
- Only its interpreter or the owner ends a booking that a stretch still needs. Someone who has left doesn't count as cover, and can't rejoin a stretch that they left after it began.
- Unless they're disabled, an interpreter's emails, read in order, say what others' changes have left them booked for, and whether it counts.

### The past
- A day that's over never changes, and keeps the terms that it had.
- A meeting that has begun can't be changed or canceled, and keeps its terms. None can be added at a time that has passed.
- Nobody loses booked time that has passed and is still in a stretch.
- A new time zone never changes whether a meeting or a booking has begun or is over, or any meeting's terms.

## Other rules

### The clock and the terms
- Every time is by the owner's clock, in the zone that she has set, and UTC until then. A new zone leaves each meeting at the same time on the clock. If it's still yesterday there, that day is today again for the hours that remain, and takes her latest terms only if it has no meetings.
- The Terms screen says whether new terms would start today or tomorrow. While they're waiting, it shows everyone those and their first day, and saving again replaces them.

### Meetings and their form
- A meeting is at least five minutes long. The night is always a sufficient break, so a stretch belongs to one day.
- A slot in the week opens the form on its own date and start, at any hour, and those stay until they're changed. The New meeting button offers the next whole hour from 9:00 to 16:00 today, or else 10:00 tomorrow. In a later week, it offers 10:00 on Monday.
- A new or repeated meeting's weeks all have the same time on her clock, and the same length, details and organizer. The form lists each date with its extra cost, by that date's own terms, or marks it as taken. Unless one can't be had, it gives the total, and how many other meetings would lose cover in all. The drawing of the day and the suggestions are about the first date alone, and choosing one keeps the number of weeks.
- A quote goes by the format in the form. It says how many meetings would lose cover, counting this one, and warns if nobody new could join the stretch because it has begun. A meeting that has begun gets no quote and no suggestions.
- Suggestions are for the proposed day (or today, if that's over) and the weekdays in the next six days, with the best time on each day that isn't too late to cover. They're ordered by cost, and then by how many meetings lose cover, and one that takes any cover is marked. If the proposed time can't be had, any free time counts as better.

### Claiming and leaving
- An interpreter claims a stretch at the time, zone, fee, currency and venue that they saw, and for the change in that day's pay that they saw. That change may be nothing, or with sharing off a loss, when one booking replaces two. A new claim replaces whatever they had agreed to in that stretch, and a later change of fee or zone needs none.
- On Your work, they can claim several of one day's stretches at once, and get all or none. Each has to be one that they could claim alone, and keeps its own venue. The claim is refused if what any would add alone has changed, or what they add together. If a chosen one can no longer be claimed, the page says so and they clear their choice, which their own claim or withdrawal on that day also does.
- An interpreter is shown whether a stretch is on site or remote, and a colleague isn't, though they may guess it from its cover. A claim of a stretch that's all remote is for remote work only. While that has any meeting on site, they stay booked but don't count, and they or others can claim it. Any other booking counts for any venue, including one that was saved before venues were recorded.
- When a stretch shrinks or splits, its bookings are cut down to fit, and stay that way. There's no fee for the time that's given back, however late. An interpreter who is no longer needed for what remains stays booked until they withdraw or are released.
- Withdrawing, release, being disabled and being made a colleague all end a booking at that minute, unless it's over. The time that has passed is paid like any booking of that length, and they can still read the meetings in it. If its stretch has begun, they've left that stretch, even between two of their bookings, though they may claim a later part that becomes a stretch of its own. Someone who had no time to come in a stretch hasn't left it.

### Fees and costs
- An interpreter's fees are for the time that they're booked for, whether or not it counts as cover. Each visit's fee is rounded to the nearest cent, and of the splits that cost least, the one that bills the fewest minutes is used.
- A booking's fee and billed time are what it adds to that interpreter's earlier bookings that day. Likewise, a stretch's planned cost is what it adds to that day's earlier stretches, for every seat, filled or not.
- A stretch, a booking or a proposed time that costs less than it would alone is marked as sharing a fee, even with sharing off. A move is marked by what it adds at its new time, and not by what it saves at its old one.
- What's owed is the fees of bookings that are over. The owner sees each interpreter's booked fees and what they're owed, and each sees their own. The month's table says "Planned time" and "Planned cost" for her and for colleagues, and "Billed" and "Amount" for an interpreter.

### Who is told what
People are told of others' changes, in the app for at least 90 days and by email, with times but never titles.

| Who | Is told |
|-|-|
| The owner | Of each colleague's change to a meeting, and of every withdrawal, with its name and time. When a stretch loses its cover, or a meeting is moved out of its own. Several weeks that are added at once are one update, though lost cover and changed bookings are told for each day |
| An organizer | When the owner changes their meeting |
| An interpreter | When a booking is canceled, released or shortened, when a meeting in it changes, and when it stops counting or counts again. Of new terms for a day that they're booked on, and of a new currency if they're booked today or later |
| Anyone with a meeting or a booking to come | Of a new time zone |

- When a booking loses time, its interpreter is told all that remains, and then of each piece that has stopped counting or counts again. Someone who is released partway is told which time has gone.
- When a booking stops counting, because it's outgrown or has a meeting on site, its interpreter is asked to claim the stretch only if they may at that moment. Otherwise they're told that they're still booked, but no longer count. They hear one or the other again whenever that longer stretch's times change, but not when someone else claims it or withdraws, and not once they've left it. If a booking that isn't over counts again, they're told that it needs no new claim, even if others now cover the stretch too.
- An email that the relay puts off holds back nobody else's, and is tried again at once when that person gets a new update. It's given up, and logged, if the relay refuses it or it has failed for three days. One may come twice in a row, if the relay took it and didn't confirm that.
