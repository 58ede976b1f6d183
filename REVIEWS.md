# Reviews

## 2027-01-09, at 8202bcd
Two bugs, both in backdating from a crew member's Edit form. None was found in calls, awards, rosters or "Dismiss roster concerns".

Below, Ann, Bo and Cy are volunteering A320 captains, senior in that order, and each trip needs an A320 captain.

### What I tried
I read the server and the page, and then tried these, on the built server or in scenes with the real page:
- **Dismissing:** an unticked row through a restart, ten minutes offline and three hours in a hidden tab; a reload; the heading's checkbox; a phone's screen; and 50,000 and 60,000 at once.
- **The desk:** a double click on an answer, a colleague's entries under an open card, a reply time that ends under an open dialog, and a correction whose reply is lost.
- **Pastes and dates:** quotes, CRLF, empty cells, 24:00, AM and PM, time zones, and years from 0000 to 9999.
- **Accounts:** a stranger, inviting an address that's taken, and restarting after the first supervisor is demoted.
- **Size:** an award that skips 25,000 people, 730,000 roster entries, and 150,000 waiting concerns. No request that I timed took over two seconds.

### Bugs
**1. Unticking a qualification and ticking it again makes a backdated save miss the awards that it should flag.**
- Input: Ann is wrongly listed with no qualifications. A trip is opened, and awarded to Bo. An hour later a supervisor gives Ann the A320 and the E190, with no date. They open Edit again, untick A320 and tick it again, so that the form reads as it did. They set "True since" to a day before the award, and save.
- Right answer: the award is "To review", with a concern for Ann. NOTES.md says that saving someone with a date and no change backdates their whole record, and so does the form. That's what happens without the two clicks.
- What it did: it raised no concern, and the award stayed "In proper order". Ann's history has "Backdated to 1 Feb 2027" and no change, exactly as when it works, so nothing warns the supervisor.

**2. If two supervisors make the same correction, the second backdates the whole record.**
- Input: Ann is awarded a trip. An hour later she goes on leave, which is saved with no date. Two supervisors each open her Edit form, change her hire date from 2001-06-01 to 2001-05-01, and set "True since" to a day before the award. The first saves. The second presses Save, is told to "check it and try again", sees the hire date that they typed, and presses Save again.
- Right answer: only the hire date is backdated, and there's no concern. Each changed just that, and NOTES.md says that a backdated edit "leaves the rest of the past alone".
- What it did: it backdated her leave too. Bo got a concern, which can't be deleted, saying that the winner wasn't eligible.
- It can also hide a real miss. Say that Ann was wrongly unqualified, so the trip went to Bo, and the rest is the same. When her qualification is then backdated, nothing is raised. With only the first supervisor's save, she gets a concern.

### For the owner to decide
I saw each of these. They follow NOTES.md or README.md, or fall between their rules, but could cost someone a trip or a fair review.

1. **A crew list change can be dismissed as a roster concern.** Ann accepts. A supervisor changes her hire date to 2020, and adds a Duty over the trip. Bo wins. Her one concern is on the dismissal list, and "Published roster" makes the award "In proper order". The ticket says that a crew list change is ruled on singly. This is the second open question in NOTES.md.
2. **An edit while a trip is open goes unnoticed if the record also had an older mistake.** Ann is wrongly unqualified. While the trip is open she's set to "Not volunteering", and Bo wins. Backdating her qualification raises nothing. Had it been entered on time, the award would have gone to review. A mistaken roster entry does bring such an edit to light.
3. **Canceling and reopening can take a trip from Ann with no concern.** Each of these ended with Bo's award "In proper order":
   - She accepts and is put on leave. The trip is reopened as 1-B, or at times that just miss the old ones.
   - She accepts, and has a Duty the day before. The minimum rest is raised to 24 hours, the trip is reopened, and the rest is put back.
   - She's awarded it. A supervisor adds a Duty over it, and it's canceled and reopened.
4. **An earlier complaint can stop a correction from raising a concern.** Ann is wrongly unqualified, and is given a Duty while the trip is open. Bo wins. Her complaint is dismissed because she isn't qualified. Backdating her qualification raises nothing, so the late Duty is never reviewed.
5. **A junior who loses a trip to an edit gets no concern.** Bo has accepted and is first. Ann is then given the qualification, accepts, and wins.
6. **Who lost out isn't worked out again.** Ann wins, and turns out to have been unqualified, so Bo gets a concern. Bo then turns out to have been on leave, and Cy gets none.
7. **Forgetting "Entered by mistake" can't be mended.** Ann's wrong Duty is withdrawn without the tick. It can't be marked afterwards, and the award that skipped her stays "In proper order".
8. **Correcting someone who has left can cast doubt on their old awards.** Ann won an A320 trip and has left, and the A320 has gone from the fleet. A backdated change to her name is refused with "take that qualification off". Doing so in the same form backdates that too, and Bo gets a concern that she wasn't eligible.
9. **The card's check on a changed name can be missed.** Sam's screen says "Ring Ann". A colleague logs that Ann accepted, and then that she declined, so it now says "Ring Bo". Sam's press on "Declined" isn't stopped, and is logged for Bo, whom nobody rang.
10. **About 55,000 roster concerns is the most that can be dismissed at once.** 1,000 late entries over 60 open trips made 60,000. Dismissing them all is refused with "the request is too large", and the supervisor has to untick thousands.

## 2027-01-09, second review, at 6d4ee31
No new bug, but one supervisor alone can run into bug 2 above. The code hasn't changed since that review, and Ann, Bo and Cy are as they are there.

### What I tried
I read the server and the page, and then tried these, on the built server, in Chromium or in scenes:
- **Saved data:** upgrading from two earlier versions with trips open, eight kills while four desks made awards, a second server on the same folder, and a journal that's cut short. No award was lost or doubled, the second server waited, and the cut journal was refused.
- **Forms:** Edit and "Open it again" with a reload, Back, lost replies, and a second press while the next screen loads on a slow connection. Also the Update and Award dialogs under a colleague's entry, and a half-changed name in "Record a complaint".
- **Accounts:** two supervisors removing each other at once, someone demoted or disabled with a trip on their screen, and an ADMIN_EMAIL that's a scheduler's or an invitation's.
- **Other screens:** searching the crew list, the first and last months, two-digit years, and random clicks in four tabs.
- **Size:** many awards that overlap one new trip, and 160,000 rulings in a month.
- **The gaps that README.md and NOTES.md name,** where the first review hadn't listed them.

### Another way into bug 2
- Input: Ann is awarded a trip, and an hour later goes on leave, which is saved with no date. A supervisor changes her hire date from 2001-06-01 to 2001-05-01, sets "True since" to a day before the award, and presses Save. The reply is slow, so they reload. The form has the hire date that they typed, and says "your text may not have been saved. You had typed: “2027-02-01”". They type that date again, and save.
- Right answer: only the hire date is backdated, and there's no concern, as in bug 2.
- What it did: the first save had worked, so the second backdated her leave too. Bo got a concern that the winner wasn't eligible.

### For the owner to decide
I saw each of these, and they're numbered on from the first review's. They follow NOTES.md or README.md, or fall between their rules.

11. **A late Duty goes unnoticed if the reply time runs out.** Ann is left a message at 09:00, and a supervisor adds a Duty over the trip at 09:01. Her page now says "Skipped: Duty from…", so she has no reason to ring back. An award to Bo at 09:06 raises a concern. One at 09:16 raises none, though its list gives the Duty as the reason. Withdrawing the Duty as "Entered by mistake" raises none either. NOTES.md says that such an entry "never costs a person their turn unnoticed".
12. **So does one that leaves her to take another trip.** Ann accepts 101, and a late Duty rules her out of it. She takes 202, which overlaps 101 but not the Duty. If Bo is awarded 101 before that, she gets a concern. If it's a minute after, she gets none.
13. **So does one on a trip that's never awarded.** Ann accepts, a late Duty rules her out, and the others decline. The trip goes uncovered with no concern, and a complaint is refused.
14. **Pasting a roster again brings back a mistaken entry.** Ann's Duty is withdrawn as "Entered by mistake", and the same row is pasted again. It's added with no warning, and the next trip skips her with no concern.
15. **A pasted Away can come to depend on the crew member.** If Ann has already added the same Away, the supervisor's row is skipped. She can then withdraw hers, which leaves none.
16. **A "True since" that's too early isn't mended by saving the right one.** Ann is wrongly unqualified, and Bo wins on 1 March. Her leave from 2 March is backdated to 1 February by a slip, and then she's saved again with 2 March. Her history says "Backdated to 2 Mar 2027", but the first date still counts. So backdating her qualification raises nothing. Without the slip, she gets a concern.
17. **Backdating a detail does nothing for someone who was added late.** Zed is added after an award, with no date and the wrong hire date. That's corrected to make him the most senior, with a "True since" before the award. Nothing is raised until he's saved once more, with a date and no change.
18. **The desk's one complaint can already be spent.** It records a complaint for Ann, who has no account, and that's dismissed. One with new facts is refused. NOTES.md gives a recorded complaint as the remedy for several of these gaps.
19. **A wrong phone number costs a turn with no concern.** Ann is left a message, and her number is corrected a minute later. Her time keeps running, and Bo wins at 09:17. Backdating a new number after an award raises nothing either.
20. **A supervisor who is also crew can win a trip unchecked.** Bo logs that Ann declined, and awards it to himself, with no concern. Or he adds a Duty for her, and dismisses the concern from a spare address that he invited.
21. **Renaming an account changes who the logs name.** Bo, as a supervisor, renames himself "sam". What he logs and awards then reads just like the scheduler Sam's work, and no screen shows that there was a rename.
22. **An old yes can win a trip with no new call.** Ann accepts 101, and then takes an overlapping trip. Bo accepts 101. Ten hours later her other trip is canceled, and the desk is told to award 101 to her.
23. **A trip can go uncovered though someone has accepted.** Ann is left a message ten minutes before the report time. Bo accepts, and can't be awarded it.
24. **A trip's dates don't show their year.** One that's opened for 2028 by a slip is on the board as "Thu 2 Mar", with "Ring Ann". Only the weekday, and "Reports in 366 days" on its own screen, give it away.
25. **Setting the server's clock back can hide an edit.** A trip is opened, the clock goes back ten minutes, and Ann is put on leave. Bo's award raises no concern.
26. **Two size limits aren't in README.md.** Few desks would reach either, and the message is about a request's memory limit:
    - A trip can't be opened if it overlaps 840 awards that each skip 2,000 people, even in another position. With 720 it can.
    - Fairness doesn't open for a month that has 120,000 rulings with 500-character reasons. With 100,000 it does.
