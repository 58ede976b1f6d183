# Notes

## Open questions
The brief and the tickets don't settle these. Each says what the app does until someone decides otherwise.

- **May an invitation have another account's name?** The ticket only refuses a rename, so it may, as two crew members can share a name. Their work then reads alike until one is renamed.

## Rules that always hold
Who may do what:
- A **supervisor** keeps the crew list, the fleet, the reply time, the minimum rest and the accounts, adds and withdraws any roster entry, and rules on concerns. They can also do all that a scheduler does.
- A **scheduler** opens and cancels trips, logs calls, awards trips and records a crew member's complaint. They can read the crew list, the rosters and every trip's record. If their account is tied to a crew record, they may also mark themselves Away.
- A **crew member** who has been invited sees their own record, roster, calls and concerns, and who got each trip that they were rung or skipped for. They can question those awards, add Away entries to their own roster, and withdraw the ones that they added. They never see the desk's notes on calls, why a trip was canceled, or anyone else's phone number, roster, calls or concerns.
- Only a supervisor changes the name on an account, even their own, since the logs show it.
- No rename hides who did something.
- Anyone else sees nothing. Nobody can join without an invitation.
- No invitation outlives its sender's time as a supervisor, apart from those that were sent before senders were saved.

Awards:
- A trip is awarded only after every eligible senior person has declined or used up their reply time.
- A trip only goes to someone who is eligible for it and has accepted it, and only before its report time.
- The list that's saved with an award has every senior person on the call list, with the true reason for each skip.
- A trip is never awarded twice, and an award is never changed.
- Nobody holds two trips that overlap.
- Nobody is awarded a trip that clashes with their roster or leaves them short of rest, even with two schedulers at once.
- An entry that someone else adds while a trip is open never costs a person their turn unnoticed.
- Nobody loses their turn unnoticed because someone else's change ruled them out during their reply time. The last list below has the limits that the owner has accepted on this and the rule above.
- The same trip is never on the desk twice.

Calls:
- Nobody is rung while an eligible senior person is still to be rung.
- A message gives the whole reply time that was in force when it was left.
- The call log only grows. Each entry has who logged it and when, and nothing is added once the trip is awarded, canceled or under way.
- A trip's details never change, and a trip is never deleted. That includes the minimum rest that was set when it was opened.

Rosters:
- An entry is Duty or Away, with a start and a later end, to the minute and at most 366 days apart.
- An entry is never edited or deleted. It stands until it's withdrawn, and has who added and withdrew it, and when.
- Only a supervisor marks an entry "Entered by mistake", and only as they withdraw it, since a withdrawal is final. After that, the desk can record a complaint.
- Adding an entry never affects an earlier award.

The crew list and concerns:
- Every change to a crew record is kept, with who made it and when, though an old phone number isn't. A crew member is never deleted.
- A save never backdates more, or less, than the supervisor asked for.
- No two crew members have the same employee number.
- No hire date before 1950-01-01 is saved.
- A concern is never deleted or reworded, and a ruling is final. Each has who made it and when.
- Nobody rules on an award that they won, or on their own concern.
- Dismissing in one go never dismisses a concern that the supervisor wasn't shown, or that they unticked.
- It never touches a complaint, or any other concern that isn't a roster concern.
- A concern is about an award that went to someone else.
- For each award, a person can make one complaint from their own account, and someone else can record one for them. Nothing that the desk records stops them from making theirs.

## Other rules that a user would notice
- Someone is eligible for a trip if they work in its position, are volunteering, are qualified on its aircraft through the day that it ends, and aren't ruled out by their roster or by a trip that they hold.
- A standing entry or a held trip rules someone out if it overlaps the trip. A Duty or a held trip also does if it leaves less than the trip's rest before or after it, and between two trips the longer of their rests applies. Exactly the rest is enough, and Away needs none.
- A call list gives one reason for a skip: their record, or else a held trip that overlaps, or else an entry that overlaps, or else too little rest. Within each it gives the one that starts first. Someone who stops being ruled out gets their place back, with any answer that they gave.
- The minimum rest starts as 0, and is in whole hours up to 48. A trip that's opened again takes the rest that's set then, and one from before there was a setting has 0.
- Each position has its own seniority list. A trip's call list leaves out other positions, and people who have left.
- Of two people who were hired on the same day, the one with the lower employee number is senior.
- The desk may ring on while a senior person's reply time is running. A junior person's yes is held, and can't be awarded until everyone ahead has declined or run out of time.
- A late yes counts until the trip is awarded. Someone who ran out of time, or who declined, gets their place back by accepting.
- Only a message starts someone's reply time, so if a phone just rings, send a text and log that. There's no way to skip a person who can't be reached.
- A reply time that runs past the trip's report time isn't shortened. The desk is warned, and the trip may go uncovered.
- Entries may overlap, or be in the past. A roster shows those that are current or coming first, by their start, and then those that are past or withdrawn, latest first.
- A paste doesn't look at withdrawn entries, so it brings back one that was "Entered by mistake", with no warning. A row that repeats someone's own Away is skipped, so none is left if they withdraw theirs.
- A crew member's own Away entry is refused if it overlaps a trip that they hold, and they're told to ring the desk. A supervisor's entry is saved, and the board warns if it rules out a trip's holder.
- A pasted roster has up to 10,000 rows, not counting blank ones or a heading that begins "Employee number". A bad row is named, and nothing is added. A row that repeats a standing entry or an earlier row is skipped.
- A yes doesn't lapse when someone takes an overlapping trip. If that trip is canceled, their earlier yes comes back, unless the desk has logged that they withdrew it.
- All times are in UTC. A call's times name their day unless it's today, or on an award's list the day of the award, or in a log the day of the entry.
- A trip's dates don't show their year, so one that's opened for the wrong year only shows by its weekday and "Reports in".
- A trip is one seat. For a second seat in the same position, add a suffix to its number, as in 4102-B.
- To change a trip, or to cover it again when its crew member drops out, cancel it and open it again. The calls start over, and only the new trip's answers count.
- A new trip replaces the most recently canceled one that has its number and position and overlaps it. If that one was never awarded, the new one counts as open from when the old one did, with no break, and its log says so. If it was awarded, the new one counts as open from its own opening.
- An award goes to review by itself if the crew list was changed while the trip was open, or a change is later backdated to before the award, and the award would otherwise have had to wait for someone. A change that isn't backdated never affects an earlier award.
- An entry that someone else added while the trip counted as open is like such an edit.
- Wherever concerns are worked out, running out of time doesn't count as a turn if such an edit or entry ruled the person out at any moment of that reply time. That's so even if it was undone, or marked as a mistake. Declining still counts, and so does a new message whose reply time runs undisturbed. Calls and awards go ahead regardless.
- An award raises one concern for a person. It's a roster concern if such an entry ruled them out in their reply time or at the award, even if the crew list was changed too, so it can then be dismissed in one go.
- An entry that a person added from an account that's tied to their record, or that predates the opening, is a good reason to skip them. So is a trip that they hold, whether it overlaps or leaves too little rest. Someone who is ruled out that way at the award gets no automatic concern, whatever edits were made.
- Withdrawing an entry leaves earlier awards alone, unless it's marked "Entered by mistake". Then it counts as never having been true, and each award that newly turns out to have missed that person goes to review. That includes one where it was the only good reason to skip them, and an entry or an edit from while the trip was open still ruled them out. It raises a new concern even if the entry had already raised one. The trip doesn't move.
- An award also goes to review if a backdated edit to the winner's record newly shows that they weren't eligible at the award. The concern is for the most senior other person who, on the corrected records, was eligible then and hadn't had their turn, whether or not they'd been rung. If there's no such person, nothing is raised. The trip doesn't move.
- One edit raises at most one concern for a person and a trip. If it makes the winner both ineligible and junior to that person, the concern says that the winner wasn't eligible.
- For a change while a trip was open, each record that someone had in that time is compared with each that the winner had, even if the two never stood together.
- A correction, including who lost out to an ineligible winner, goes by the entries and held trips that stood at the award, apart from entries that were mistakes. If two awards have the same millisecond, whether the other trip was held goes by the award's saved list.
- A backdated correction doesn't excuse an entry that someone else added while the trip was open. If it shows that such an entry is all that kept a senior person from the trip, in their reply time or at the award, they get a concern that mentions the roster, unless they already have a concern or a complaint for that trip, even a dismissed one. In settling who lost out to an ineligible winner, that entry counts like any other.
- A backdated edit says that the details that it changes have been true since the start of that day, and leaves the rest of the past alone. Adding someone with a date backdates their whole record.
- So does ticking "Backdate the whole record" on the Edit form, whether or not the save changes anything. Their history then says "Whole record backdated to". A tick with no date is refused, and so is a date with no change and no tick. A new phone number counts as a change.
- Two records with the same qualifications and expiry dates are the same, in whatever order they were ticked. Ticking one again on the same form brings back its date.
- A save from before there was a box backdates the whole record if it had a date and no change, and their history says so. One that only reordered the qualifications still backdates nothing, and reads just "Backdated to", so save it again with the box ticked.
- Someone who was added with no date isn't on the list for earlier awards until their whole record is backdated.
- A "True since" that was too early isn't undone by saving a later one. Backdate the true details to the earlier day, and then make the change again with the right one.
- Editing someone who has left means taking off any aircraft that has gone from the fleet. If that save has a date, it backdates the loss too, so take it off first, with no date.
- A supervisor may rule on a concern that their own edit caused, unless it's their own case. The edit and the ruling both carry their name.
- A supervisor whose account is tied to a crew record may log calls and make awards in their own case. Its concerns wait for another supervisor, even if there's none yet.
- A complaint is someone's own if it came from any account that's tied to their crew record, whatever its role. Their own and the desk's can come in either order, and each gets its own ruling. The desk can't record a second, even with new facts.
- A roster concern is one that an award raised because someone else added to a roster while the trip was open. One that a correction or a mistaken entry raised isn't, even if it mentions the roster.
- "Dismiss roster concerns", on Fairness, lists the waiting ones from any month, all ticked. Confirming rules "Not passed over" on each that's ticked, with one reason, and each reads like any other ruling. A blank reason, or nothing ticked, is refused. With nothing to dismiss, there's no button.
- A supervisor's own case is left off their list, which says how many there are, and counts as still waiting. If there are no others, they get no button.
- That list stays as it was when it was opened. A concern that's raised since keeps waiting, and one that's ruled on since keeps that ruling. Afterwards the supervisor is told how many were dismissed, which may be none, and how many roster concerns are still waiting.
- A ruling that someone was passed over is put on record, and doesn't move the trip.
- The reply time starts as 15 minutes, and can be from a minute to a day.
- Once someone has been rung, their answer can be logged or taken back even if they're no longer eligible, or have come off the trip's list. A yes doesn't make them eligible. It stands if they become so again, and sends the award to review if an edit kept them from the trip.
- Once a scheduler's card has said to ring someone, a change to it that isn't from their own entries stops their next press on it, whatever it showed in between. They're told why, and pressing again goes through. The Update dialog stops once if that person's calls were changed from any other screen.
- A call that was logged by mistake is taken back with a note. It stays in the log, and the person has to be rung again.
- A trip lasts at most 31 days, and can be canceled until it ends.
- An award stands if its crew member later goes on leave or loses the qualification. The board warns the desk.
- An aircraft type stays in the fleet while a current crew member is qualified on it, or a trip that isn't over needs it.
- Inviting an address again before it has accepted replaces the first invitation, with its name, its role and its tie to a crew record. It belongs to whoever sent it last.
- Wherever a screen says who did something, it has the name that they had then, and their present one if that differs, as in "Bo (now Robert)". What was saved before renames were kept has the name that the account had at the upgrade.
- People lists each account's renames, with who made them and when. Inviting an address again under another name counts as one.
- A rename to another account's name is refused, ignoring capitals and spaces at either end. That includes a disabled or invited account. A name that's been given up is free.
- Disabling or demoting a supervisor withdraws each invitation of theirs that hasn't been accepted. Its address can be invited again.
- The app doesn't guard against a supervisor's second account, since it can't tell whose an address is. A spare account that was accepted before they were removed stays. One that's tied to no crew record can rule on their case, and one that they invite from someone else's record can use that person's own complaint, and add Away entries that count as that person's own. People lists every account.
- A record that already has a hire date before 1950 still opens, and keeps its place. Any edit to it has to correct that date.
- A pasted crew list adds everyone or nobody, and never changes someone who is already listed.
- A crew member's calls are listed for 60 days after a trip ends. The desk can record a complaint about an older one.
- A crew member's own page has "Add time away" at the top, and their trips above their roster.
- There and on their record, a reason that they couldn't be offered a trip begins with "Skipped:", even while the trip is open. An answer, or running out of time, doesn't.

Where no concern is raised, though someone may have lost out. If the trip was awarded, they or the desk can make a complaint.
- Someone who holds a clashing trip by the award gets none, even if they only took it because a late entry or edit had ruled them out of this one.
- A trip that's never awarded raises none, and can't be complained of.
- Nothing rechecks old awards by itself, so one from before a rule changed is only judged by it if a correction or a mistaken entry reaches it.
- A correction goes by the record at the award. So if it mends an older mistake, and an edit from while the trip was open ruled the person out too, it raises none.
- Canceling and reopening raises none if the new trip has another number or doesn't overlap the old one, if the old one was awarded, or if it's a higher minimum rest that rules the person out.
- An entry that's withdrawn without "Entered by mistake" can't be marked later, so the awards that it affected stay as they were.
- Who lost out is settled when the winner's record is corrected. A later correction to someone else's record or roster doesn't change it, so if the person that it names turns out to have been on leave too, or if there was nobody then, no new concern is raised.
- Adding or qualifying a senior person while a trip is open flags nothing, though it may cost a junior the trip.
- Correcting a phone number sends no award to review, even if that person ran out of time on messages that were left at the wrong number. Their reply time keeps running.
