# Notes

## Open questions
There are none.

## Rules that always hold
Who may do what:
- A **supervisor** keeps the crew list, the fleet, the reply time, the minimum rest and the accounts, adds and withdraws any roster entry, and rules on concerns. They can also do all that a scheduler does.
- A **scheduler** opens and cancels trips, logs calls, awards trips and records a crew member's complaint. They can read the crew list, the rosters and every trip's record. If their account is tied to a crew record, they may also mark themselves Away.
- A **crew member** sees their own record, roster, calls and concerns, and who got each trip that they were rung or skipped for. They can question those awards, and add and withdraw Away entries of their own. They never see the desk's notes on calls, why a trip was canceled, or anyone else's phone number, roster, calls or concerns.
- Anyone else sees nothing, and nobody joins without an invitation. No invitation outlives its sender's time as a supervisor, unless it was last sent before senders were saved.
- Only a supervisor changes the name on an account, even their own, and no rename hides who did something.

Trips, calls and awards:
- A trip only goes to an eligible person who has accepted it, before its report time, and after every eligible senior person has declined or used up their reply time.
- Nobody is rung while an eligible senior person is still to be rung, and a message gives the whole reply time that was in force when it was left.
- The list that's saved with an award has every senior person on the call list, with the true reason for each skip.
- Even with two schedulers at once, a trip is never on the desk twice or awarded twice, nobody holds two trips that overlap, and nobody is awarded one that clashes with their roster or leaves them short of rest.
- A trip is never deleted, and its details, its minimum rest and its award never change. Its call log only grows, says who logged each call and when, and takes nothing once the trip is awarded, canceled or under way.
- Nobody loses their turn unnoticed because someone else added to their roster while the trip was open, or ruled them out during their reply time. The accepted limits are at the end of these notes.

Rosters and the crew list:
- A roster entry is Duty or Away, with a start and a later end, to the minute and at most 366 days apart. It's never edited or deleted, stands until it's withdrawn, and has who added and withdrew it, and when.
- Adding an entry never affects an earlier award. A withdrawal is final, and only a supervisor can mark an entry "Entered by mistake", as they withdraw it.
- A crew member is never deleted. Every change to their record is kept, with who made it and when, though an old phone number isn't. A save never backdates more, or less, than the supervisor asked for.
- No two crew members have the same employee number, and no hire date before 1950 is saved.

Concerns:
- A concern is about an award that went to someone else. It's never deleted or reworded, a ruling is final, and each has who made it and when. Neither moves the trip.
- Nobody rules on an award that they won, or on their own concern.
- For each award, a person can make one complaint from any account that's tied to their record, and someone else can record one for them, in either order. Each gets its own ruling.
- Dismissing in one go only touches roster concerns that the supervisor was shown and left ticked.

## Other rules that a user would notice
The call list:
- Each position has its own list, without those who have left. Of two people hired on the same day, the lower employee number is senior.
- Someone is eligible if they work in the trip's position, are volunteering, are qualified on its aircraft through the day that it ends, and aren't ruled out. A standing entry or a held trip rules them out if it overlaps the trip. So does a Duty or a held trip that leaves less than the rest on either side, and between two trips the longer rest applies.
- A skip has one reason: their record, or else an overlapping trip, or else an overlapping entry, or else too little rest. Within each, it's the one that starts first.
- The reply time starts as 15 minutes, and can be from a minute to a day. The minimum rest starts as 0, and is in whole hours up to 48. A trip takes the rest that's set when it's opened, or 0 if it's older than that setting.
- Only a message starts a reply time, so there's no way to skip someone who can't be reached. If a phone just rings, send a text and log that. The desk may ring on meanwhile, and a junior's yes is held.
- Once someone has been rung, their answer can be logged until the award, even if they've declined, run out of time, stopped being eligible or come off the list. An answer never lapses, so a yes gives them their place whenever they're eligible. A call that was logged by mistake is taken back with a note, and they have to be rung again.
- Once a scheduler's card has said to ring someone, any change to it that isn't from their own calls stops their next press, and says why. Pressing again goes through. The Update dialog stops once if that person's calls were changed from any other screen.

Trips:
- A trip is one seat, lasts at most 31 days, and can be canceled until it ends. A second seat in the same position needs a suffix, as in 4102-B.
- To change a trip or cover it again, cancel it and open it again, and the calls start over. The new trip replaces the most recently canceled one that has its number and position and overlaps it. Unless that one was awarded, it counts as open from when that one did, and its log says so.
- An award stands if its holder's record or roster later rules them out. The board warns the desk, unless they've only stopped volunteering.
- An aircraft type stays in the fleet while a current crew member is qualified on it, or a trip that isn't over needs it.
- All times are in UTC. A call's times name their day unless it's today, or on an award's list the day of the award, or in a log the day of the call.

Rosters and pastes:
- Entries may overlap, or be in the past. A roster shows the current and coming ones first, by their start, and then the past and withdrawn ones, latest first.
- Someone's own Away is refused if it overlaps a trip that they hold, and they're told to ring the desk. A supervisor's entry is saved regardless.
- A paste adds every row or none, and names the first bad row. It skips blank rows, and a heading on the first line whose first cell is "Name" for crew or "Employee number" for rosters. A crew paste never changes someone who is already listed. A roster paste has up to 10,000 rows, and skips one that repeats a standing entry or an earlier row.
- A crew member's own page has "Add time away" at the top, then the trips that ended in the last 60 days or are still to end, and then their roster. There and on their record, a reason that they couldn't be offered a trip begins with "Skipped:".

Backdating:
- An edit with a "True since" date says that the details that it changes have been true since the start of that day, and leaves the rest of the past alone. Adding someone with a date backdates their whole record, and so does ticking "Backdate the whole record". Someone who was added with no date isn't on the list for earlier awards until then.
- A tick with no date is refused, and so is a date with no change and no tick. A new phone number is a change, and the order of the qualifications isn't. Ticking a qualification again on the same form brings back its date.
- Their history says "Backdated to" or "Whole record backdated to". A save from before there was a box counts as whole if it had a date and no change, but one that only reordered the qualifications backdates nothing.
- An old record with a hire date before 1950 keeps its place, but any edit has to correct that. An edit also has to take off any aircraft that has gone from the fleet. A date on that save would backdate the loss too, so take it off first, with no date.

Concerns that the server raises:
- A **late change** is an edit to a crew record, or an entry that someone else adds, while a trip counts as open. A **good reason** to skip someone is an entry from their own account, an entry from before then, or a trip that they hold. Declining is a **fair turn**, and so is running out of time, unless a late change ruled them out at any moment of their latest reply time, even if it was undone or was a mistake.
- **At an award,** each senior person gets one concern if they had no fair turn, there's no good reason to skip them, and the award would have had to wait for them but for late changes. Each record that they had while the trip was open is compared with each of the winner's. It's a **roster concern** if a late entry ruled them out in their reply time or at the award. No other concern is one, even if it mentions the roster.
- **After a correction,** which is a backdated edit, each award since that day is judged again, by the corrected records and the entries and held trips that stood at the award, less any mistakes. Anyone that it newly turns out to have missed gets a concern. If only a late entry kept them from the trip, the concern mentions the roster, and isn't raised if they've had any concern or complaint for that trip. Between two awards in the same millisecond, the saved list says whether the other trip was held.
- **For an ineligible winner** that a correction newly shows, the concern goes to the most senior other person who was eligible then and had no fair turn, if there is one. Here a late entry rules someone out like any other. They get no second concern from the same edit.
- **After a mistaken entry,** which counts as never having been true, each award that newly turns out to have missed that person gets a concern, even if the entry had already raised one. If it was the last good reason to skip them, late changes now count too. Any other withdrawal, or an edit with no date, leaves earlier awards alone.
- "Dismiss roster concerns", on Fairness, lists the waiting ones from any month, all ticked, and rules "Not passed over" on each with one reason. A blank reason, or nothing ticked, is refused. It leaves out and counts the supervisor's own case, and with nothing else to dismiss there's no button.
- That list stays as it was when it was opened, so a newer concern keeps waiting, and a newer ruling stands. Afterwards the supervisor is told how many were dismissed, and how many roster concerns are still waiting, including their own.

Accounts:
- A screen gives the name that someone had when they did a thing, with their present one if it differs, as in "Bo (now Robert)". Work from before renames were kept has the name that they had at the upgrade. People lists every rename, with who made it and when.
- A rename to the present name of any other account, even a disabled or invited one, is refused, ignoring capitals and spaces at either end. An invitation may have another account's name, even when it's sent again.
- Inviting an address again before it has accepted replaces the invitation's name, role, tie to a crew record and sender. A new name counts as a rename.

## Limits that the owner has accepted
In these cases someone may lose out with no concern raised. If the trip was awarded, they or the desk can still complain.
- The trip is never awarded, or they hold a clashing trip by the award, even one that they only took because a late change had ruled them out.
- A senior person is added or qualified while the trip is open, which costs a junior the trip.
- The trip is canceled and opened again with another number, at times that don't overlap, with a higher minimum rest that rules them out, or after it was awarded.
- Their messages were left at a wrong phone number. Correcting it raises nothing, and their reply time keeps running.
- A correction mends an older mistake, but a late edit had ruled them out at the award too.
- An entry is withdrawn without "Entered by mistake", which can't be marked later.
- The person who lost out to an ineligible winner was settled when the winner's record was corrected, and a later correction to someone else would have changed the answer.
- The award is older than a rule, and no correction or mistaken entry has reached it since.

These are accepted too:
- A reply time that runs past the report time isn't shortened. The desk is warned, and the trip may go uncovered.
- Someone's old yes can win a trip with no new call, if the overlapping trip that they took is canceled and the desk hasn't logged that they withdrew it.
- A trip's dates don't show their year, so a wrong year only shows by its weekday and "Reports in".
- A paste brings back an entry that was "Entered by mistake", with no warning. It skips a row that repeats someone's own Away, so none is left if they withdraw theirs.
- A "True since" that was too early isn't undone by a later one. Backdate the true details to the earlier day, and then make the change again with the right one.
- The desk can't record a second complaint for someone, even with new facts.
- A supervisor may rule on a concern that their own edit caused. One who is also crew may log calls and make awards in their own case, whose concerns wait for another supervisor, even if there's none yet.
- The app can't tell whose an address is. So a supervisor's spare account outlasts their removal if it was accepted, can rule on their case if it's tied to no record, and if it's tied to someone else's, can use that person's complaint and add Away entries as them.
