# Called in Proper Order

This is a call list for an airline's crew desk. When a trip lacks a crew member, it names the next volunteer to ring, by seniority, and says why each more senior person was skipped. It won't award the trip until they've all had their turn.

- **Schedulers** open trips, log messages, refusals and acceptances, and make the awards. Each sees the others' work as it happens.
- **Supervisors** also keep the crew list, the rosters, the fleet, the reply time, the minimum rest and the accounts.
- **Crew members** can be invited to see their own roster and calls, to mark themselves Away, and to question an award.

Each crew member has a roster of Duty and Away entries. The call list skips anyone whose roster clashes with a trip, or who would be left short of rest.

The Fairness screen shows whether anyone was passed over. An award gets a *concern*, which a supervisor rules on, if someone questions it, or if a change to the crew list or a roster may have cost someone their turn. NOTES.md has the rules, and the cases that raise no concern.

## Covering a first trip
The app is written in Stet, and running it this way also needs Node 22.15 or later. Start the server from this folder:

    ADMIN_EMAIL=you@example.com ADMIN_PASSWORD=a-long-password stet run --watch

1. Open http://127.0.0.1:8081, and sign in with that address and password. You're now a supervisor.
2. In **Settings**, type `A320` as the aircraft type, and press **Add**.
3. In **Crew**, press **Paste a list**. Paste the two rows below, whose cells have tabs between them, and press **Add them all**.

```
Ann	300	Captain	2001-06-01	555 0300	A320
Bo	200	Captain	2010-06-01	555 0200	A320
```

4. On the **Desk**, press **Open a trip**. Give it the number `10` and the route `LHR-LIS`, and choose Captain and A320. Have it report at 06:00 next Tuesday and be released at 14:00 that day, and press **Open the trip**.
5. The card says "Ring Ann", since she was hired first. Press **Declined**.
6. It now says "Ring Bo". Press **Accepted**, then **Award the trip**, and then **Award** to confirm.

Bo now holds the trip. Its screen says "In proper order", and shows that Ann declined. If you had pressed **Left a message** for Ann, the award would have waited up to 15 minutes for her.

## Setting up a real desk
Set the reply time and the minimum rest in Settings. Paste the rosters from Crew, or add an entry on someone's record. Do that before opening trips, since an entry that someone else adds while a trip is open can send its award to review. If that happens to many awards, a supervisor can dismiss their concerns in one go, on Fairness.

Invite schedulers from People, and a crew member from their record. Under `stet run`, each invitation is printed in place of being mailed. A supervisor who is also crew has to be invited from their record and then promoted, or the app can't tell which cases are their own.

Any supervisor can demote or disable another. Doing so withdraws each invitation of theirs that hasn't been accepted, and frees its address. Restoring them doesn't bring it back. Accounts that were accepted stay, and so do invitations from before the app saved who sent them, so look through People afterwards.

## What's proved, and what's only tested
    stet prove             # proves the claims
    stet test --scripts    # runs the tests, some in Chromium, and tries the built server

These are proved for every change that the server can make, and are checked again as each is saved:
- Calls and awards go in order of seniority, each award's list is complete and true, and nobody is double-booked or left short of rest by an award. That's every rule under "Trips, calls and awards" in NOTES.md but the last. For the order of calls, it's each person's first that's proved, and what can be logged after that is only tested.
- No trip, call, roster entry, crew history, concern, ruling or rename is rewritten or deleted, and each names whoever made it. No hire date before 1950 is saved.
- Only those who may can change a trip, a roster, the crew list, the settings or an account's name, raise a concern or make a ruling.
- A concern is about an award that went to someone else, nobody rules on their own case, and a person has at most two complaints about an award: their own, and one that's recorded for them.

These are proved, and aren't checked again:
- An award, a correction and a mistaken entry each raise exactly the concerns that NOTES.md describes, counting from when a replaced trip was opened. So nobody loses their turn unnoticed, within the limits that it lists.
- A call list has everyone in the trip's position who hasn't left, once and by seniority, and each line's reason is true. Which of several reasons it gives is only tested.
- An award is only called proper if all its concerns have been dismissed, and an upheld one always shows. Gathering and counting the concerns is only tested.
- Dismissing in one go rules on just the waiting roster concerns that the request names, apart from the supervisor's own case. That the page names the right ones, that no others are taken for their own case, and the counts are only tested.
- A crew member who can see an award that went to someone else can always question it once. That the page offers this is only tested.
- An edit is saved with the date and the "whole record" tick that it was given. Working out from those what a record should have said at an award is only tested.
- Whatever an account did keeps the name that it had then. That each screen shows that name is only tested.
- Crew are refused the board, the desk's queries that src/privacy.stet lists, and anyone else's calls and roster. That their own page or a refusal gives nothing else away is only tested.

Two rules aren't proved, but are checked at each change. No two crew members have the same employee number, and no invitation outlives its sender's time as a supervisor.

Everything else is only tested. That includes the screens and their wording, the pastes, signing in and accounts, and that a proper call, award or ruling isn't refused. Generated days at the desk are compared with a plain model, and other tests have two schedulers at once, a screen that's behind, lost replies and crashes. test/large_desk.py runs the built server with 2,000 crew.

The proofs have these limits:
- They're about what has been entered. They can't show that a logged call took place, which is why crew can question an award.
- They cover this version's changes, and not rows that an earlier one saved. Corrections and mistaken entries are proved of `crew.save` and `rosters.withdraw`, so new code that went round those wouldn't be covered.
- Edits and reply times go by the server's clock, so setting it back can hide a concern or raise a false one. Roster changes are numbered, so they only depend on it for whether they came before a reply's deadline, or before a message that an earlier version saved.
- They rely on Stet's store, and on the definitions in src/proper_order.stet, evidence.stet, doubt.stet, trip.stet, roster_entry.stet and crew_member.stet. Which trips a crew member can see is `State.involves`, which the rule and the code share.

## Finding your way
- src/state.stet has what's saved, and each src/\*_rules.stet has the rules for one subject. Run `stet accept` after changing a saved type.
- src/access.stet says who may do what.
- src/call_order.stet works out a call list, from what src/lineup.stet gathers. src/proper_order.stet says separately what a fair award is, and src/evidence.stet what its saved list has to say.
- src/audit has a file for each way that the server raises a concern, and src/doubt.stet defines each separately, under a matching heading.
- src/concerns.stet has complaints and single rulings, and src/dismissal.stet dismisses many roster concerns at once.
- site/ is the page, which starts in site/src/app.stet. share/ has the terms and the wording that both sides use.
- Tests are beside what they test, and src/testing has the helpers that they share.

The crew, roster, trips and accounts tables are extra/data_table, and so is the list of concerns to dismiss. A call list and the board don't use it, or extra/sortable, since their order is the rule and mustn't be sorted, filtered or dragged. A countdown doesn't use widgets/relative_time, since it has to follow the server's clock and not the device's. Qualifications are checkboxes and not a MultiSelect, since each has a date. The card that says who to ring doesn't use `calls.deciding_on`, which would also stop a scheduler for their own calls.

## Putting it online
Stet's pages are experimental, and `stet doc KNOWN.pages` lists their known bugs.

For a hosting service, run `stet release --verify --target x86_64-linux-gnu` and then `stet deploy docker`, which adds a Dockerfile and out/backup. Ship everything in out/, and give it these settings. `stet doc DEPLOY BACKUPS` has the rest.
- HOST=0.0.0.0 serves other machines, and PORT is 8080 by default. HOSTS lists the names that people call it by, separated by commas, such as notes.example.com or a router's nas.lan or nas.fritz.box. The server refuses any other, apart from an address or a local name such as localhost.
- STET_BEHIND_PROXY=https says that a proxy in front of it handles TLS. With no proxy, as on a local network, set it to `none`. Passwords and cookies then travel unencrypted.
- DATA is the folder that it saves in, which has to be on a disk that lasts. After the first start, set DATA_THERE=1, so that it won't start empty if that disk is missing. Back it up with `out/backup --from FOLDER --to NEW_FOLDER`, and never with cp.
- ADMIN_EMAIL and ADMIN_PASSWORD add a supervisor. Use an address that's yours, since its mail can reset the password. If no supervisor can sign in, a new address adds another.
- SMTP is the mail relay's HOST:PORT, and SMTP_LOGIN is user:password@HOST if it needs a login. MAIL_FROM is the sender's address, and SITE_URL is where a mail's links lead.

An earlier version may not start on data that a later one has saved, so take a backup before you upgrade.

## Speed and size
These times are for 2,000 crew and an award that skips them all, on an eight-core machine. They depend on how many roster entries are still to come, since each call list reads all of those.

| Entries | The board | An award | A correction to the winner of three such awards |
|-|-|-|-|
| 30,000 | under 0.1 s | 0.15 s | 0.1 s, or 0.4 s if everyone ran out of reply time |
| 300,000 | 0.3 s | 1 s | 0.4 s, or 2 s if everyone ran out of reply time |

Every trip stays in memory, and an award that skips 500 people takes about 100 KB. At 20 of those a day that's 700 MB a year, and the server needs twice what it holds.

Dismissing 5,000 concerns takes the server under 0.1 s, and the screen under a second in all. With 50,000 the screen takes 7 s. One request holds about 55,000, and one change to the store about 30,000 if the reason is 500 four-byte characters. Past that it's refused and nothing changes, so untick some.

Two other limits come from a request's memory. A trip can't be opened if it overlaps about 800 awards that each skip 2,000 people, and Fairness doesn't open for a month with over about 100,000 rulings that have 500-character reasons.
