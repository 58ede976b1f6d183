# Called in Proper Order

An airline crew desk's call list. When a trip lacks a crew member, it names the next volunteer to ring, by seniority, and says why each more senior person was skipped. It won't award the trip until they've all had their turn.

- **Schedulers** open trips, log messages, refusals and acceptances, and make the awards. Each sees the others' work as it happens.
- **Supervisors** also keep the crew list, the fleet, the reply time and the accounts.
- **Crew members** can be invited to see their own calls, and to question an award.

The Fairness screen shows whether anyone was passed over. An award comes up for a supervisor's ruling if someone questions it, or if a change to the crew list may have cost someone their turn. NOTES.md has the rules, and the questions that the brief leaves open.

## Starting it
It's written in Stet. Its tests and `stet run --watch` need Node 22.15 or later.

    ADMIN_EMAIL=you@example.com ADMIN_PASSWORD=… stet run --watch

Sign in at http://127.0.0.1:8081, add your aircraft types in Settings, and then type or paste in the crew list. Invite schedulers from People, and a crew member from their record. `stet run` prints the invitations in place of mailing them. With no settings the server starts, but nobody can sign in. Any supervisor can demote or disable another.

    stet prove             # proves the claims
    stet test --scripts    # runs the tests, and tries the built server
    stet accept            # records the saved types, after they change

## What's proved, and what's tested
These are proved for every change that the server can make, and are checked again as each is saved:
- A trip is only awarded before its report time, to an eligible person who has accepted it, once every eligible senior person has declined or used up their reply time.
- A trip is never awarded twice, and nobody holds two trips that overlap.
- Nobody gets a first call while an eligible senior person is still to be rung, and a message gives the whole reply time.
- Two trips with the same number and position never overlap, unless one has been canceled.
- A trip's details and its logged calls are never changed or deleted, and nor is a concern or a ruling. Every version of a crew record is kept, apart from old phone numbers.
- Only the desk changes a trip. Only a supervisor changes the crew list, the fleet or the reply time, or makes a ruling.

It's also proved that a call list is in order of seniority, and leaves out nobody who is eligible.

The proofs are about what's been entered. They can't show that a logged call really took place, which is why crew can question an award. They also rely on Stet's store, and on the short definitions in src/proper_order.stet and src/trip.stet, such as who is senior and who holds a trip.

The rest is only tested, including:
- That an award which is due goes through. Generated days at the desk are compared with a plain model.
- The reason that's shown for each skip, the list that's saved with an award, and finding the awards that a change to the crew list throws in doubt.
- That crew can't learn each other's phone numbers, calls or complaints. Phone numbers and concerns are private rows, which only two functions with proved checks can open, but that each query asks for the right user is only tested.
- Every screen, and what happens with two schedulers at once, a screen that's behind, a lost reply or a crash. test/large_desk.py runs the built server with 2,000 crew.

## Finding your way
- src/state.stet has what's saved and its rules, and src/access.stet says who may do what.
- src/call_order.stet works out a call list. src/proper_order.stet says separately what a fair award is, and src/audit.stet rechecks past awards.
- site/ is the page, which starts in site/src/app.stet. share/ has the terms and the wording that both sides use.

The crew, trips and accounts tables are extra/data_table. A call list and the board don't use it, or extra/sortable, since their order is the rule and mustn't be sorted, filtered or dragged. A countdown doesn't use widgets/relative_time, since it has to follow the server's clock and not the device's. Qualifications are checkboxes and not a MultiSelect, since each has a date.

## Putting it online
Stet's pages are experimental, and `stet doc KNOWN.pages` lists their known bugs.

For a hosting service, run `stet release --verify --target x86_64-linux-gnu` and then `stet deploy docker`, which adds a Dockerfile and out/backup. Ship everything in out/, and give it these settings. `stet doc DEPLOY BACKUPS` has the rest.
- HOST=0.0.0.0 serves other machines, and PORT is 8080 by default. HOSTS lists the names that people call it by, separated by commas, such as notes.example.com or a router's nas.lan or nas.fritz.box. The server refuses any other, apart from an address or a local name such as localhost.
- STET_BEHIND_PROXY=https says that a proxy in front of it handles TLS. With no proxy, as on a local network, set it to `none`. Passwords and cookies then travel unencrypted.
- DATA is the folder that it saves in, which has to be on a disk that lasts. After the first start, set DATA_THERE=1, so that it won't start empty if that disk is missing. Back it up with `out/backup --from FOLDER --to NEW_FOLDER`, and never with cp.
- ADMIN_EMAIL and ADMIN_PASSWORD add a supervisor. Use an address that's yours, since its mail can reset the password. If no supervisor can sign in, a new address adds another.
- SMTP is the mail relay's HOST:PORT, and SMTP_LOGIN is user:password@HOST if it needs a login. MAIL_FROM is the sender's address, and SITE_URL is where a mail's links lead.
