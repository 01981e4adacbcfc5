# Reviews

## 9 January 2027, after weekly meetings (561b895)

I read the server and the page, and found one bug. Unless they say otherwise, the cases below start on Monday 1 March 2027 at 9:00, with the usual terms. Maya is the owner, Ann and Bo are colleagues, and Ivy and Jo are interpreters.

### What I tried
- **The built server:** a visitor, someone who is waiting and an interpreter adding weeks; bad values of Weeks; inviting an address that has an account; a repeated call; eight 26-week saves at once; and a restart after `kill -9`. Nothing was lost or doubled, and each weekly save sent one mail.
- **Size:** 3,400 meetings over 26 weeks, with the longest titles, places and notes, in English, Japanese and emoji. Saving, quoting, listing, new terms and disabling each took at most 0.12 s. Your work still took a claim with 780 cards on it.
- **The page:** `03`, `3.0`, `1e1` and `-1` in Weeks; leaving the form, reloading it and going offline; Repeat while its meeting is moved or canceled; the first and last dates; and pictures at a desk's and a phone's width.
- **Changes to claimed stretches,** before, during and after them, and what each person is then told.

### Bug: an interpreter isn't told of the half of a split booking that still counts as cover
**Input.** On Tuesday 2 March, Ann has a meeting from 10:00 to 10:30, and Bo has one from 10:30 to 11:00. Ivy claims 10:00–11:00. Bo changes his start to 10:45, which leaves a break.

**The right answer.** Ivy hears that she's still booked for 10:00–10:30, as a stretch of its own, as well as that 10:45–11:15 needs claiming again. Her booking has been both shortened and outgrown, and NOTES.md says that an interpreter hears of each.

**What it did.** Her only update, and her only email, is:

> Your stretch needs claiming again: You agreed to Tue, Mar 2, 10:00–11:00 AM. The stretch is now 10:45–11:15 AM.

That reads as if her work now starts at 10:45. But she's still booked for 10:00–10:30, for a second $120, and the calendar shows Ann's meeting as covered by her. It stays so if she withdraws from the stretch that the email names. So if she goes by the email, Maya has no interpreter at a meeting that's shown as covered. Ivy's own screens do list both bookings.

The same happens with meetings at 10:00–10:15, 10:15–10:45 and 10:45–11:00, when the middle one is moved to 11:00.

### For the owner to decide
Each of these follows NOTES.md or README.md, or isn't ruled out by them, but could hurt someone. The worst come first.

1. **The form can suggest a time that nobody can ever cover.** Bo's 9:30–10:00 is unclaimed. At 9:35, Ann asks for 14:00, and the one suggestion is 10:00–10:30 at "No extra cost", with no warning. She takes it. Its stretch has begun, so every claim is refused, though anyone could have claimed 14:00. Should such a time be left out, or marked?
2. **Nobody new can step into a stretch that has begun.** Ivy doesn't come to 9:30–10:30, and Maya releases her at 9:35. Jo's claim is refused, and Ivy is owed $120. And if Ivy works all of it, and at 10:32 Ann adds 10:40–11:00, no second can be booked, and the finished meeting turns to "Not covered".
3. **An interpreter can claim hours that have already passed, and Maya isn't told.** Ivy is booked for 9:30–10:00, and Ann adds 10:00–15:00. At 14:55 Ivy claims all of it. What she's owed goes from $120 to $330, and Maya has no update.
4. **Any interpreter can read an uncovered meeting,** by claiming it and withdrawing. Maya is told that they withdrew.
5. **A save can cost more than the form showed.** Bo has 9:30–10:00 on 9 March, so Ann's 10:00–10:30 for two weeks from 2 March shows $120 in all. Bo cancels just before she saves. The planned cost rises by $240, and she's only told that 2 meetings were added.
6. **A stretch's card still reads as pay,** as the Costs table did. With sharing on and meetings at 9:00–9:30 and 10:00–10:30, Ivy claims only the second. Under Ivy's name, Maya's card says "$0" and "1 × 0 min billed", though Ivy's fee is $120.
7. **Updates and cards give no year.** A meeting that's typed as 2 March 2028 by mistake is told to Maya, and offered to Ivy, as "Thu, Mar 2".
8. **A new currency relabels earlier months.** Changing it to GBP in April turns the $120 that's owed for March into £120.
9. **A fee can change unannounced.** With sharing on, Ivy has 9:00–9:30 and 10:00–10:30, and the first is canceled. The second goes from $0 to $120, and she's only told of the cancellation.
10. **A weekly meeting is quick to add and slow to undo.** One save adds 26 meetings, and each has to be canceled by itself. Nothing limits a colleague, and 130 saves added 3,380.
11. **If Maya joins before ADMIN_EMAIL is set, that address can't become the owner's.** A start with it logs a warning, and leaves her waiting to be let in. She needs another address, or empty data.

### What's called proved
In a copy, I made these five slips at once, and all 205 claims were still proved. None is in the program, and README.md now says that these parts aren't proved.
- Canceling leaves the meeting on the calendar.
- New terms are always saved with sharing off.
- The quote for several weeks refuses the owner and every colleague.
- A move's quote overlooks the cover of a meeting that shares its stretch with another.
- Someone new can claim a stretch that has begun.

## 9 January 2027, a second look (829b5d3)

I read the server and the page again, tried what the first review didn't, and found two more bugs. The people and the starting point are the same as above. The first review's bug hasn't been fixed yet.

### What I tried
- **Mail, from the built server to a relay that I could break:** an outage, a refused address, a full mailbox, `kill -9` with 30 mails waiting, and odd names in the subject. Nothing was lost or doubled, but see bug 2.
- **Saved data:** data and waiting mail from an early build (2243e0f) came through unchanged. A linked folder works. The server won't start on a log that's cut short, or on a folder that's in use.
- **Accounts:** invitations that are repeated, withdrawn, disabled or used; joining with an invited address; and a session or a role that ends under a half-filled form.
- **The page and the clock:** the week's free slots, forms left open over the hour and over midnight, and a tab left open for eight days.
- **Two people at once:** editing or canceling one meeting, saving the terms, and claiming or withdrawing from a stretch that has just changed. Three interpreters raced for 20 pairs, and each pair got exactly two.
- **Input and size:** odd hourly rates, old zone names, bad addresses, six browser languages, a month of 62 stretches, and five screens at a phone's width. Listing 5,000 updates, or marking them read, took 0.03 s.

### Bug 1: from 16:00, a free slot on today opens the form for tomorrow
**Input.** At 16:05 on Monday 1 March, Ann clicks "+ 4:30 PM" in Monday's column of the week. That link is named "New meeting on Mon, Mar 1 at 4:30 PM". She types a title, and presses Add meeting.

**The right answer.** The meeting is on Monday 1 March at 16:30. That's the slot that she chose, and it's free and still ahead. The same click at 15:55 opens the form on Monday.

**What it did.** The form opened with 2 March in Date and 16:30 in Start, and nothing said that the day had changed. The meeting was saved on Tuesday, and Maya was told of Tuesday. Unless Ann notices the date, Monday's meeting isn't on the calendar, and no interpreter is offered it.

On Friday at 16:05, the slot opens the form on Saturday. Evening slots do the same when the week shows them. And if Ann clicks at 15:55 and types nothing until 16:02, the open form's date turns to Tuesday by itself.

### Bug 2: an interpreter can be mailed "You're still booked" after her booking is canceled
**Input.** Ivy has claimed Ann's meeting on 2 March, 10:00–10:30. The mail relay answers 421 for 20 seconds, and in that time Ann changes the room. Once the relay is back, Ann cancels the meeting.

**The right answer.** Ivy's latest email says that the booking is canceled, as her latest update does. She shouldn't be told that she's booked when she isn't.

**What it did.** She got these, in this order, and each is dated when it was sent:

> 10:06:43, Your booking is canceled: You're no longer booked for Tue, Mar 2, 10:00–10:30 AM.
>
> 10:06:54, A meeting in your booking has changed: You're still booked for Tue, Mar 2, 10:00–10:30 AM. Please check the details.

That reads as if the cancellation was taken back. If she goes by her mail, she keeps the time free and comes, for no fee. Maya's mail was reversed too, and ended with "It's on Tue, Mar 2, 10:00–10:30 AM". After a 90-second outage, the false mail came 37 seconds after the true one. Ivy's Updates screen had the right order.

### For the owner to decide
These are in addition to the list above. The worst come first.

1. **An interpreter isn't told when her old booking counts again.** Ivy has 10:00–10:30. Ann adds 10:30–11:00, and then cancels it. Ivy's only update says that the stretch needs claiming again, and is now 10:00–11:00. If she can't do the hour, she may think that she's off it, while the calendar shows the meeting as covered by her.
2. **A disabled interpreter isn't told that her bookings have ended.** Maya disables Ivy, who is booked for tomorrow. Ivy gets no email and can't sign in, so she may still come. A test asks for this, but NOTES.md says that an interpreter hears when she's released.
3. **New terms can take cover away with no warning.** Ivy covers 10:00–10:30, and Maya lowers the solo limit to 20 minutes. The stretch is no longer covered. The form gives no count of such stretches, and Maya gets no update.
4. **A release doesn't keep anyone off.** Maya releases Ivy from tomorrow's stretch. Ivy claims it again, and Maya isn't told. It can also happen partway, though NOTES.md says that nobody then rejoins. Ivy has 10:00–10:15 and 10:45–11:00, and Bo's new meeting joins them. Maya releases her at 10:30, and she claims the whole hour.
5. **A small move leaves a scrap of a booking, at the full fee.** Ann moves Ivy's 10:00–10:30 to 10:25. Ivy is now booked for 10:25–10:30 at $120, which her update doesn't say. If Ann moves it to 10:15 and straight back, it has lost its cover, and Ivy is told "You agreed to Tue, Mar 2, 10:15–10:30 AM".
6. **A booking can outlive its only meeting.** Ivy has Ann's 10:00–10:10. Bo adds 9:40–10:00 and 10:10–10:30, and Jo claims the whole stretch. Ann cancels. Ivy is told that she's still booked, and keeps $120 for a gap.
7. **Maya's Repeat of a colleague's meeting makes it her own.** She repeats Ann's for four weeks. Ann isn't told, and sees those only as Busy.
8. **A fee can be cut after it's agreed.** Maya types 6 for the hourly rate, and Ivy's $120 for tomorrow becomes $12. She stays booked, and her update gives neither amount.
9. **An email's times have no zone,** so a remote interpreter elsewhere may read them by her own clock. Also, the zone Etc/GMT+5 is shown as "GMT+5 time", though its clock is five hours behind GMT.
10. **A colleague can take anyone's name.** Ann renames herself Maya, and her next update reads "Maya added a meeting".
