# Reviews

## 9 January 2027, after weekly meetings (561b895)

I read the server and the page, and found one bug. Unless they say otherwise, the cases below start on Monday 1 March 2027 at 9:00, with the usual terms. Maya is the owner, Ann and Bo are colleagues, and Ivy and Jo are interpreters.

### What I tried
- **The built server:** a visitor, someone who is waiting and an interpreter adding weeks; bad values of Weeks; inviting an address that has an account; a repeated call; eight 26-week saves at once; and a restart after `kill -9`. Nothing was lost or doubled, and each weekly save sent one mail.
- **Size:** 3,400 meetings over 26 weeks, with the longest titles, places and notes, in English, Japanese and emoji. Saving, quoting, listing, new terms and disabling each took at most 0.12 s. Your work still took a claim with 780 cards on it.
- **The page:** `03`, `3.0`, `1e1` and `-1` in Weeks; leaving the form, reloading it and going offline; Repeat while its meeting is moved or canceled; the first and last dates; and pictures at a desk's and a phone's width.
- **Changes to claimed stretches,** before, during and after them, and what each person is then told.

### Bug: an interpreter isn't told of the half of a split booking that still counts as cover
**Input.** On Tuesday 2 March, Ann has a meeting from 10:00 to 10:30, and Bo has one from 10:30 to 11:00. Ivy claims 10:00–11:00. Bo changes his start to 10:45, which leaves a break.

**The right answer.** Ivy hears that she's still booked for 10:00–10:30, as a stretch of its own, as well as that 10:45–11:15 needs claiming again. Her booking has been both shortened and outgrown, and NOTES.md says that an interpreter hears of each.

**What it did.** Her only update, and her only email, is:

> Your stretch needs claiming again: You agreed to Tue, Mar 2, 10:00–11:00 AM. The stretch is now 10:45–11:15 AM.

That reads as if her work now starts at 10:45. But she's still booked for 10:00–10:30, for a second $120, and the calendar shows Ann's meeting as covered by her. It stays so if she withdraws from the stretch that the email names. So if she goes by the email, Maya has no interpreter at a meeting that's shown as covered. Ivy's own screens do list both bookings.

The same happens with meetings at 10:00–10:15, 10:15–10:45 and 10:45–11:00, when the middle one is moved to 11:00.

### For the owner to decide
Each of these follows NOTES.md or README.md, or isn't ruled out by them, but could hurt someone. The worst come first.

1. **The form can suggest a time that nobody can ever cover.** Bo's 9:30–10:00 is unclaimed. At 9:35, Ann asks for 14:00, and the one suggestion is 10:00–10:30 at "No extra cost", with no warning. She takes it. Its stretch has begun, so every claim is refused, though anyone could have claimed 14:00. Should such a time be left out, or marked?
2. **Nobody new can step into a stretch that has begun.** Ivy doesn't come to 9:30–10:30, and Maya releases her at 9:35. Jo's claim is refused, and Ivy is owed $120. And if Ivy works all of it, and at 10:32 Ann adds 10:40–11:00, no second can be booked, and the finished meeting turns to "Not covered".
3. **An interpreter can claim hours that have already passed, and Maya isn't told.** Ivy is booked for 9:30–10:00, and Ann adds 10:00–15:00. At 14:55 Ivy claims all of it. What she's owed goes from $120 to $330, and Maya has no update.
4. **Any interpreter can read an uncovered meeting,** by claiming it and withdrawing. Maya is told that they withdrew.
5. **A save can cost more than the form showed.** Bo has 9:30–10:00 on 9 March, so Ann's 10:00–10:30 for two weeks from 2 March shows $120 in all. Bo cancels just before she saves. The planned cost rises by $240, and she's only told that 2 meetings were added.
6. **A stretch's card still reads as pay,** as the Costs table did. With sharing on and meetings at 9:00–9:30 and 10:00–10:30, Ivy claims only the second. Under Ivy's name, Maya's card says "$0" and "1 × 0 min billed", though Ivy's fee is $120.
7. **Updates and cards give no year.** A meeting that's typed as 2 March 2028 by mistake is told to Maya, and offered to Ivy, as "Thu, Mar 2".
8. **A new currency relabels earlier months.** Changing it to GBP in April turns the $120 that's owed for March into £120.
9. **A fee can change unannounced.** With sharing on, Ivy has 9:00–9:30 and 10:00–10:30, and the first is canceled. The second goes from $0 to $120, and she's only told of the cancellation.
10. **A weekly meeting is quick to add and slow to undo.** One save adds 26 meetings, and each has to be canceled by itself. Nothing limits a colleague, and 130 saves added 3,380.
11. **If Maya joins before ADMIN_EMAIL is set, that address can't become the owner's.** A start with it logs a warning, and leaves her waiting to be let in. She needs another address, or empty data.

### What's called proved
In a copy, I made these five slips at once, and all 205 claims were still proved. None is in the program, and README.md now says that these parts aren't proved.
- Canceling leaves the meeting on the calendar.
- New terms are always saved with sharing off.
- The quote for several weeks refuses the owner and every colleague.
- A move's quote overlooks the cover of a meeting that shares its stretch with another.
- Someone new can claim a stretch that has begun.
