# Called in Proper Order

An airline crew desk's call list. When a trip lacks a crew member, it names the next volunteer to ring, by seniority, and says why each more senior person was skipped. It won't award the trip until they've all had their turn.

- **Schedulers** open trips, log messages, refusals and acceptances, and make the awards. Each sees the others' work as it happens.
- **Supervisors** also keep the crew list, the rosters, the fleet, the reply time, the minimum rest and the accounts.
- **Crew members** can be invited to see their own roster and calls, to mark themselves Away, and to question an award.

Each crew member has a roster of Duty and Away entries. The call list skips anyone whose roster clashes with a trip, or who would be left short of rest.

The Fairness screen shows whether anyone was passed over. An award comes up for a supervisor's ruling if someone questions it, or if a change to the crew list or a roster may have cost someone their turn. A supervisor can dismiss the concerns from a roster that was pasted while trips were open in one go, with one reason. NOTES.md has the rules, the cases that raise no concern, and what the brief leaves open.

## Starting it
It's written in Stet. Its tests and `stet run --watch` need Node 22.15 or later.

    ADMIN_EMAIL=you@example.com ADMIN_PASSWORD=… stet run --watch

Sign in at http://127.0.0.1:8081, add your aircraft types and the minimum rest in Settings, and then type or paste in the crew list. Paste the rosters from Crew, or add an entry on someone's record. Do that before opening trips, since an entry that someone else adds while a trip is open can send its award to review. Invite schedulers from People, and a crew member from their record. `stet run` prints the invitations in place of mailing them. With no settings the server starts, but nobody can sign in. Any supervisor can demote or disable another.

That withdraws every invitation of theirs that hasn't been accepted, whatever its role, and restoring them doesn't bring it back. Accounts that were accepted stay. So do invitations from before the app saved who sent each one, unless they've been sent again since. So after removing a supervisor, look through People for any account or invitation that shouldn't be there.

Some of the page's tests need Chromium.

    stet prove             # proves the claims
    stet test --scripts    # runs the tests, and tries the built server
    stet accept            # records the saved types, after they change

## What's proved, and what's tested
These are proved for every change that the server can make, and are checked again as each is saved:
- A trip is only awarded before its report time, to an eligible person who has accepted it, once every eligible senior person has declined or used up their reply time.
- The list that's saved with an award has every senior person in that position who hasn't left, once and in order, and nobody else. Each reason in it, with its times, was true at the award.
- A trip is never awarded twice, and nobody holds two trips that overlap.
- Nobody is awarded a trip that overlaps a standing entry of theirs, or that leaves less than its rest next to a standing Duty or a trip that they hold. Between two trips, the longer rest applies. A trip is opened with the rest that's set, and keeps it.
- A roster entry is never edited or deleted, and is withdrawn at most once. It has who added and withdrew it, and when. Anyone but a supervisor can only add Away entries to their own roster and withdraw those, and can't mark one as a mistake.
- Nobody gets a first call while an eligible senior person is still to be rung, and a message gives the whole reply time.
- Two trips with the same number and position never overlap, unless one has been canceled.
- A trip's details and its logged calls are never changed or deleted, and nor is a concern or a ruling. Every version of a crew record is kept, apart from old phone numbers.
- No crew record is saved with a hire date before 1950. One that an earlier version saved stays until it's corrected.
- A concern is about an award that went to someone else, and each person has at most two complaints about an award: one from their own account, and one that someone else recorded. Only the desk can raise one for another person, and crew only for a trip that they can see. A concern or a ruling carries the name of whoever made it, and a ruling answers a concern.
- Nobody rules on an award that they won, or on their own concern. That goes by the crew record that their account is tied to, so a supervisor who is also crew has to be invited from their record, and then promoted.
- An account's name is only changed along with a record of both names, who changed it and when, and that record is never changed or deleted.
- Only the desk changes a trip. Only a supervisor changes the crew list, the fleet, the reply time, the minimum rest or an account's name, even their own, or makes a ruling.

These are proved too, and aren't checked again. To flag someone is to raise a concern for them, which sends the award to review.
- An award flags each senior person that it would have had to wait for, but for what changed while the trip was open: an edit to their record or the winner's, or an entry that someone else added. The concern is about the roster if such an entry ruled them out, in their reply time or at the award, even if a record was edited too.
- Running out of time doesn't count as a turn if such an edit or entry ruled the person out at any moment of that reply time, even if it was undone. That goes for every flag in this list.
- An award flags nobody else. So it doesn't flag someone who was ruled out by their own entry, an earlier entry or a trip that they hold. Nor does it flag a junior who lost the trip because a senior person was added or qualified while it was open. A trip that's never awarded raises no concern.
- A trip that replaces a canceled one counts as open from when that one did, unless that one was awarded. It only replaces one that has the same number and position, and overlaps it. A trip that an earlier version opened counts from its own opening.
- Backdating someone's record flags each award since that day which newly turns out to have missed them, or to have gone to them ahead of someone senior. If they turn out not to have been eligible for a trip that they won, it flags the most senior person who could have had it. It flags nothing else.
- An edit is saved with the date that it was given, and is marked as backdating the whole record just if the box was ticked. A tick with no date is refused.
- Backdating judges an award by the records, entries and held trips at the moment that it was made. So an edit from while the trip was open can still excuse a skip. An entry that someone else added in that time doesn't excuse missing a senior person, unless they already have a concern or a complaint for that trip.
- Withdrawing an entry as a mistake flags that person for each award that newly turns out to have missed them. No withdrawal flags anything else.
- Dismissing in one go only rules on the roster concerns that the request names, and never on a complaint or any other kind. Each of those that's waiting gets "Not passed over", with the reason, the supervisor's name and the time, unless it's their own case. A supervisor who names a concern and gives a valid reason is never refused, short of the size limits below. Three things are only tested: that the page names just what it listed and is still ticked, that no other concern is left out as their own case, and the two counts.
- A crew member who can see an award that went to someone else can always question it once from their own account, whatever the desk has recorded. That the page offers them the button is only tested.
- Whatever an account does keeps the name that it had then, through any renames, for as long as the account is there. That each screen shows that name, with the present one, is only tested.
- A call list has everyone in the trip's position who hasn't left, once and by seniority, and each line's reason is true. Which reason it gives, when there are several, is only tested.
- An award is only called proper if all its concerns have been dismissed, and an upheld one always shows. Gathering and counting the concerns is only tested.
- Crew are refused the board, each of the desk's queries that src/privacy.stet lists, and anyone else's page of calls and roster. The function that reads a roster for a page gives crew only their own entries.

Where the proofs stop:
- Backdating and mistaken entries both go by what a record should have said at the time. Working that out is only tested, and that includes which details a save backdates.
- Those two are proved of `save` in src/crew.stet and `withdraw` in src/rosters.stet, which are the only code that does them. New code that went round those wouldn't be covered.
- The proofs are about what's been entered. They can't show that a logged call really took place, or that every answer was logged, which is why crew can question an award.
- They cover this version's changes, and not rows that an earlier one saved.
- Which edits came before an award or within a reply time goes by their saved times, so setting the server's clock back can hide a doubt or raise a false one. Each change to the rosters is numbered, so entries only depend on the clock for whether they came before a reply's deadline, or before a message that an earlier version saved.
- They rely on Stet's store, and on the definitions in src/proper_order.stet, evidence.stet, doubt.stet, trip.stet, roster_entry.stet and crew_member.stet, such as who is senior and who holds a trip. Which trips a crew member can see is `State.involves`, which the rule and the code share.

Two rules aren't proved, but the store checks them at each change: no two crew members have the same employee number, and no invitation whose sender was saved outlives their time as a supervisor.

The rest is only tested, including:
- That a proper call, a late answer, a due award, a fair ruling or a complaint that the desk records goes through. Generated days compare calls, awards and flags with a plain model, while hire dates, qualifications, the reply time and the rest change, entries are added and withdrawn, trips are reopened, and time lands on the deadlines.
- Reading and skipping pasted rows, that an entry is to the minute, refusing someone's own Away entry over a trip that they hold, a roster's order, and the board's warning.
- That a backdated edit changes just its own details in the past, or with the box ticked all of them, and that a date with no change is refused. Generated saves, with qualifications in either order, are compared with a plain table of each day.
- That a press on the card is stopped just when someone else has changed it. Generated scenes mix two desks' calls and edits.
- Refusing a rename to another account's name, even with two at once.
- That a crew member's own page, or a refusal, gives nothing else away. Scenes are played twice, with another phone number, roster entry, call, note, complaint, ruling, email address or reason for canceling, and every reply is compared. Phone numbers, concerns and rulings are also private rows, which only the store's rules and two functions with proved checks can open.
- Inviting people, saving who did, and changing their roles. Generated scenes compare the links that work with a plain list, while supervisors are removed and restored.
- Every screen and the wording of each reason, and what happens with two schedulers at once, a screen that's behind, a lost reply or a crash. test/large_desk.py runs the built server with 2,000 crew, and 1,200 awards that each skip them all. It also pastes 30,000 roster rows, and has the board with 150 open trips answer within a second, and 5,000 concerns dismissed within two.

## Finding your way
- src/state.stet has what's saved and its rules, and src/access.stet says who may do what.
- src/call_order.stet works out a call list. src/proper_order.stet says separately what a fair award is, and src/evidence.stet what its saved list has to say.
- src/rosters.stet keeps the rosters, and src/lineup.stet gathers what a call list needs from them and from the crew list.
- src/audit.stet finds the awards that are in doubt, and src/doubt.stet says separately which those are.
- src/names.stet says who did something, by the name that they had then.
- src/concerns.stet has complaints and single rulings, and src/dismissal.stet dismisses many roster concerns at once.
- site/ is the page, which starts in site/src/app.stet. share/ has the terms and the wording that both sides use.

The crew, roster, trips and accounts tables are extra/data_table, and so is the list of concerns to dismiss. A call list and the board don't use it, or extra/sortable, since their order is the rule and mustn't be sorted, filtered or dragged. A countdown doesn't use widgets/relative_time, since it has to follow the server's clock and not the device's. Qualifications are checkboxes and not a MultiSelect, since each has a date. The card that says who to ring doesn't use `calls.deciding_on`, which would also stop a scheduler for their own entries.

## Putting it online
Stet's pages are experimental, and `stet doc KNOWN.pages` lists their known bugs.

For a hosting service, run `stet release --verify --target x86_64-linux-gnu` and then `stet deploy docker`, which adds a Dockerfile and out/backup. Ship everything in out/, and give it these settings. `stet doc DEPLOY BACKUPS` has the rest.
- HOST=0.0.0.0 serves other machines, and PORT is 8080 by default. HOSTS lists the names that people call it by, separated by commas, such as notes.example.com or a router's nas.lan or nas.fritz.box. The server refuses any other, apart from an address or a local name such as localhost.
- STET_BEHIND_PROXY=https says that a proxy in front of it handles TLS. With no proxy, as on a local network, set it to `none`. Passwords and cookies then travel unencrypted.
- DATA is the folder that it saves in, which has to be on a disk that lasts. After the first start, set DATA_THERE=1, so that it won't start empty if that disk is missing. Back it up with `out/backup --from FOLDER --to NEW_FOLDER`, and never with cp.
- ADMIN_EMAIL and ADMIN_PASSWORD add a supervisor. Use an address that's yours, since its mail can reset the password. If no supervisor can sign in, a new address adds another.
- SMTP is the mail relay's HOST:PORT, and SMTP_LOGIN is user:password@HOST if it needs a login. MAIL_FROM is the sender's address, and SITE_URL is where a mail's links lead.

An earlier version won't start on data that this one has saved, so take a backup before you upgrade.

Every trip stays in memory, and an award that skips 500 people takes about 100 KB. At 20 of those a day that's 700 MB a year, and the server needs twice what it holds.

Each call list reads every roster entry that's still to come. With 2,000 crew and 30,000 entries, the board or an award takes under 0.1 s. With 300,000, the board takes 0.4 s and an award 0.7 s.

Dismissing 5,000 concerns takes the server under 0.1 s, and the screen under a second in all. With 50,000 the screen takes 7 s. One request holds about 55,000, and one change to the store about 30,000 if the reason is 500 four-byte characters. Past that it's refused and nothing changes, so untick some.

Two other limits come from a request's memory. A trip can't be opened if it overlaps about 800 awards that each skip 2,000 people, and Fairness doesn't open for a month with over about 100,000 rulings that have 500-character reasons.
