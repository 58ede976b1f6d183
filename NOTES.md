# Notes

## Open questions
The brief doesn't settle these. Each says what the app does until someone decides otherwise.

- **Should the app guard against a supervisor's second account?** It can't tell whose an address is. A spare account that was accepted before they were removed stays. One that's tied to no crew record can rule on their case, and one that they invite from someone else's record can use that person's own complaint. People lists every account.
- **Should a correction to someone else's record change who lost out to an ineligible winner?** It doesn't. That's settled when the winner's record is corrected, so if the person it names turns out to have been on leave too, or if there was nobody then, no new concern is raised. The desk can record a complaint.

## Rules that always hold
Who may do what:
- A **supervisor** keeps the crew list, the fleet, the reply time and the accounts, and rules on concerns. They can also do all that a scheduler does.
- A **scheduler** opens and cancels trips, logs calls, awards trips and records a crew member's complaint. They can read the crew list and every trip's record.
- A **crew member** who has been invited sees their own record, calls and concerns, and who got each trip that they were rung or skipped for. They can question those awards. They never see the desk's notes on calls, why a trip was canceled, or anyone else's phone number, calls or concerns.
- Only a supervisor changes the name on an account, even their own, since the logs show it.
- Anyone else sees nothing. Nobody can join without an invitation.
- No invitation outlives its sender's time as a supervisor, apart from those that were sent before senders were saved.

Awards:
- A trip is awarded only after every eligible senior person has declined or used up their reply time.
- A trip only goes to someone who is eligible for it and has accepted it, and only before its report time.
- The list that's saved with an award has every senior person on the call list, with the true reason for each skip.
- A trip is never awarded twice, and an award is never changed.
- Nobody holds two trips that overlap.
- The same trip is never on the desk twice.

Calls:
- Nobody is rung while an eligible senior person is still to be rung.
- A message gives the whole reply time that was in force when it was left.
- The call log only grows. Each entry has who logged it and when, and nothing is added once the trip is awarded, canceled or under way.
- A trip's details never change, and a trip is never deleted.

The crew list and concerns:
- Every change to a crew record is kept, with who made it and when, though an old phone number isn't. A crew member is never deleted.
- No two crew members have the same employee number.
- No hire date before 1950-01-01 is saved.
- A concern is never deleted or reworded, and a ruling is final. Each has who made it and when.
- Nobody rules on an award that they won, or on their own concern.
- A concern is about an award that went to someone else.
- For each award, a person can make one complaint from their own account, and someone else can record one for them. Nothing that the desk records stops them from making theirs.

## Other rules that a user would notice
- Someone is eligible for a trip if they work in its position, are volunteering, are qualified on its aircraft through the day that it ends, and hold no trip that overlaps it.
- Each position has its own seniority list. A trip's call list leaves out other positions, and people who have left.
- Of two people who were hired on the same day, the one with the lower employee number is senior.
- The desk may ring on while a senior person's reply time is running. A junior person's yes is held, and can't be awarded until everyone ahead has declined or run out of time.
- A late yes counts until the trip is awarded. Someone who ran out of time, or who declined, gets their place back by accepting.
- Only a message starts someone's reply time, so if a phone just rings, send a text and log that. There's no way to skip a person who can't be reached.
- A reply time that runs past the trip's report time isn't shortened. The desk is warned, and the trip may go uncovered.
- The app only stops overlaps, and doesn't know anyone's regular roster. A trip may begin at the minute that another ends, so include any rest in its times.
- A yes doesn't lapse when someone takes an overlapping trip. If that trip is canceled, their earlier yes comes back, unless the desk has logged that they withdrew it.
- All times are in UTC. A call's times name their day unless it's today, or on an award's list the day of the award, or in a log the day of the entry.
- A trip is one seat. For a second seat in the same position, add a suffix to its number, as in 4102-B.
- To change a trip, or to cover it again when its crew member drops out, cancel it and open it again. The calls start over, and only the new trip's answers count.
- A new trip replaces the most recently canceled one that has its number and position and overlaps it. If that one was never awarded, the new one counts as open from when the old one did, with no break, and its log says so. If it was awarded, the new one counts as open from its own opening.
- An award goes to review by itself if the crew list was changed while the trip was open, or a change is later backdated to before the award, and the award would otherwise have had to wait for someone. A change that isn't backdated never affects an earlier award, and nothing rechecks old awards by itself.
- It also does if a backdated edit to the winner's record newly shows that they weren't eligible at the award. The concern is for the most senior other person who, on the corrected records, was eligible then and had neither declined nor run out of time, whether or not they'd been rung. If there's no such person, nothing is raised. The trip doesn't move.
- One edit raises at most one concern for a person and a trip. If it makes the winner both ineligible and junior to that person, the concern says that the winner wasn't eligible.
- Adding or qualifying a senior person while a trip is open flags nothing, though it may cost a junior the trip. The desk can record the junior's complaint.
- Correcting a phone number sends no award to review, even if that person ran out of time on messages that were left at the wrong number.
- For a change while a trip was open, each record that someone had in that time is compared with each that the winner had, even if the two never stood together.
- When a correction rechecks an award, someone who held an overlapping trip at the time isn't flagged. If both awards have the same millisecond, that goes by the award's saved list.
- A backdated edit says that the details that it changes have been true since the start of that day, and leaves the rest of the past alone. Adding someone with a date, or saving them with a date and no change, backdates their whole record.
- A supervisor may rule on a concern that their own edit caused, unless it's their own case. The edit and the ruling both carry their name.
- A supervisor whose account is tied to a crew record may log calls and make awards in their own case. Its concerns wait for another supervisor, even if there's none yet.
- A complaint is someone's own if it came from any account that's tied to their crew record, whatever its role. Their own and the desk's can come in either order, and each gets its own ruling.
- A ruling that someone was passed over is put on record, and doesn't move the trip.
- The reply time starts as 15 minutes, and can be from a minute to a day.
- Once someone has been rung, their answer can be logged or taken back even if they're no longer eligible, or have come off the trip's list. A yes doesn't make them eligible. It stands if they become so again, and sends the award to review if an edit kept them from the trip.
- A call that was logged by mistake is taken back with a note. It stays in the log, and the person has to be rung again.
- A trip lasts at most 31 days, and can be canceled until it ends.
- An award stands if its crew member later goes on leave or loses the qualification. The board warns the desk.
- An aircraft type stays in the fleet while a current crew member is qualified on it, or a trip that isn't over needs it.
- Inviting an address again before it has accepted replaces the first invitation, with its name, its role and its tie to a crew record. It belongs to whoever sent it last.
- Disabling or demoting a supervisor withdraws each invitation of theirs that hasn't been accepted. Its address can be invited again.
- A record that already has a hire date before 1950 still opens, and keeps its place. Any edit to it has to correct that date.
- A pasted crew list adds everyone or nobody, and never changes someone who is already listed.
- A crew member's calls are listed for 60 days after a trip ends. The desk can record a complaint about an older one.
