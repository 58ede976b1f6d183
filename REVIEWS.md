# Reviews

## 2027-01-09, at 8202bcd
Two bugs, both in backdating from a crew member's Edit form. None was found in calls, awards, rosters or "Dismiss roster concerns".

Below, Ann, Bo and Cy are volunteering A320 captains, senior in that order, and each trip needs an A320 captain.

### What I tried
I read the server and the page, and then tried these, on the built server or in scenes with the real page:
- **Dismissing:** an unticked row through a restart, ten minutes offline and three hours in a hidden tab; a reload; the heading's checkbox; a phone's screen; and 50,000 and 60,000 at once.
- **The desk:** a double click on an answer, a colleague's entries under an open card, a reply time that ends under an open dialog, and a correction whose reply is lost.
- **Pastes and dates:** quotes, CRLF, empty cells, 24:00, AM and PM, time zones, and years from 0000 to 9999.
- **Accounts:** a stranger, inviting an address that's taken, and restarting after the first supervisor is demoted.
- **Size:** an award that skips 25,000 people, 730,000 roster entries, and 150,000 waiting concerns. No request that I timed took over two seconds.

### Bugs
**1. Unticking a qualification and ticking it again makes a backdated save miss the awards that it should flag.**
- Input: Ann is wrongly listed with no qualifications. A trip is opened, and awarded to Bo. An hour later a supervisor gives Ann the A320 and the E190, with no date. They open Edit again, untick A320 and tick it again, so that the form reads as it did. They set "True since" to a day before the award, and save.
- Right answer: the award is "To review", with a concern for Ann. NOTES.md says that saving someone with a date and no change backdates their whole record, and so does the form. That's what happens without the two clicks.
- What it did: it raised no concern, and the award stayed "In proper order". Ann's history has "Backdated to 1 Feb 2027" and no change, exactly as when it works, so nothing warns the supervisor.

**2. If two supervisors make the same correction, the second backdates the whole record.**
- Input: Ann is awarded a trip. An hour later she goes on leave, which is saved with no date. Two supervisors each open her Edit form, change her hire date from 2001-06-01 to 2001-05-01, and set "True since" to a day before the award. The first saves. The second presses Save, is told to "check it and try again", sees the hire date that they typed, and presses Save again.
- Right answer: only the hire date is backdated, and there's no concern. Each changed just that, and NOTES.md says that a backdated edit "leaves the rest of the past alone".
- What it did: it backdated her leave too. Bo got a concern, which can't be deleted, saying that the winner wasn't eligible.
- It can also hide a real miss. Say that Ann was wrongly unqualified, so the trip went to Bo, and the rest is the same. When her qualification is then backdated, nothing is raised. With only the first supervisor's save, she gets a concern.

### For the owner to decide
I saw each of these. They follow NOTES.md or README.md, or fall between their rules, but could cost someone a trip or a fair review.

1. **A crew list change can be dismissed as a roster concern.** Ann accepts. A supervisor changes her hire date to 2020, and adds a Duty over the trip. Bo wins. Her one concern is on the dismissal list, and "Published roster" makes the award "In proper order". The ticket says that a crew list change is ruled on singly. This is the second open question in NOTES.md.
2. **An edit while a trip is open goes unnoticed if the record also had an older mistake.** Ann is wrongly unqualified. While the trip is open she's set to "Not volunteering", and Bo wins. Backdating her qualification raises nothing. Had it been entered on time, the award would have gone to review. A mistaken roster entry does bring such an edit to light.
3. **Canceling and reopening can take a trip from Ann with no concern.** Each of these ended with Bo's award "In proper order":
   - She accepts and is put on leave. The trip is reopened as 1-B, or at times that just miss the old ones.
   - She accepts, and has a Duty the day before. The minimum rest is raised to 24 hours, the trip is reopened, and the rest is put back.
   - She's awarded it. A supervisor adds a Duty over it, and it's canceled and reopened.
4. **An earlier complaint can stop a correction from raising a concern.** Ann is wrongly unqualified, and is given a Duty while the trip is open. Bo wins. Her complaint is dismissed because she isn't qualified. Backdating her qualification raises nothing, so the late Duty is never reviewed.
5. **A junior who loses a trip to an edit gets no concern.** Bo has accepted and is first. Ann is then given the qualification, accepts, and wins.
6. **Who lost out isn't worked out again.** Ann wins, and turns out to have been unqualified, so Bo gets a concern. Bo then turns out to have been on leave, and Cy gets none.
7. **Forgetting "Entered by mistake" can't be mended.** Ann's wrong Duty is withdrawn without the tick. It can't be marked afterwards, and the award that skipped her stays "In proper order".
8. **Correcting someone who has left can cast doubt on their old awards.** Ann won an A320 trip and has left, and the A320 has gone from the fleet. A backdated change to her name is refused with "take that qualification off". Doing so in the same form backdates that too, and Bo gets a concern that she wasn't eligible.
9. **The card's check on a changed name can be missed.** Sam's screen says "Ring Ann". A colleague logs that Ann accepted, and then that she declined, so it now says "Ring Bo". Sam's press on "Declined" isn't stopped, and is logged for Bo, whom nobody rang.
10. **About 55,000 roster concerns is the most that can be dismissed at once.** 1,000 late entries over 60 open trips made 60,000. Dismissing them all is refused with "the request is too large", and the supervisor has to untick thousands.
