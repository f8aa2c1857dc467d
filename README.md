# Find the Planted Error

Practice stock ledgers for trainee distillery clerks. A senior clerk writes a month of warehouse slips, each with a tempting wrong version. Every trainee gets a copy of the ledger with a different few of those planted in it, flags and corrects what they find, and hands it in to see how they did. They can then go again, on errors that they haven't met, aimed at the kinds that they miss, and their record shows how each round went. While they check a copy, a panel reminds them of up to three errors that they missed in other exercises. The senior clerk sees which mistakes slip through most.

## Starting it

    ADMIN_EMAIL=you@example.com ADMIN_PASSWORD=a-long-password stet run --watch

Open http://127.0.0.1:8081, sign in as that admin, press **Load the sample month**, and publish it. Then create an account in another browser to be a trainee. `stet run` prints the code that it would mail. It needs Node 22.15 or later, and so do the tests.

An admin makes senior clerks on the People screen, and can demote or disable any other admin. NOTES.md has the rules and the open questions.

## What's proved and what's tested

    stet prove --thorough
    stet test --thorough --scripts

The proofs cover what the server saves and replies, in calls that finish, and not how the page shows it. They trust Stet's store and its sign-in.

**Proved for every change that the server can make,** and checked again before it's saved (src/rules.stet). What an earlier release saved isn't looked at again.
- A new copy has exactly the number of wrong versions that was asked for, and every other line is as on its slip.
- No two copies of an exercise have the same set of errors, whoever's and whichever round they are. That holds because each deal checks its choice against the earlier copies.
- Nobody is dealt an error that they've already met in that exercise, or a round before they've handed in the one before it.
- A copy never changes once it's dealt, and is never removed.
- Only a trainee takes a copy, for themselves, of an open exercise. Only they mark it or hand it in, and neither the marks nor the hand-in can be changed afterwards.
- An exercise is published only if it has more entries than it plants, each wrong version counts as different from its slip, and its true stock never goes below nothing. That such an exercise can always be published is only tested.
- Only a senior clerk writes an exercise. A published one can't be edited, and one that has copies can't be withdrawn.

**Proved to give nothing away before hand-in** (src/secrecy.stet). A trainee is sent the ledger and its slips. Beyond those, none of these replies or refusals depends on which lines are planted, or on whether a correction is right:
- Their ledger in any round, their list of exercises, their record and their reminders.
- Marking or correcting a line, asking for the result early, and whether a hand-in is accepted.

These proofs don't cover starting a round, an earlier round's result, or how long a reply takes.

**Proved of a trainee's ledger:**
- It has the lines of their own copy for that round, numbered from 1, each with its saved mark. A mark is saved only on the line and in the round that it's for, and a hand-in only in its round (src/desk.stet, src/sheet.stet).
- Its lines go by their slips' days, with a day's receipts before its removals, and none is left out (src/state.stet, src/rules.stet). That lines which tie stay in the order of entry is only tested.
- Each running balance is the one above it, plus or minus the pure alcohol on that line as the copy has it (src/sheet.stet).
- Starting a round changes nothing but to add that one copy, and nothing at all if they already have it (src/desk.stet).

**Proved of marking:**
- A line is caught exactly when it's planted, and its correction changes it to agree with its slip in every part. An exact copy of the slip always does that. The check on a correction refuses only one that changes nothing (src/marking.stet, src/desk.stet).
- Every planted error is caught or missed, and a false alarm is a flag on a sound line (src/marking.stet).
- Two names or cask marks count as the same only if they have the same characters in the same order, apart from capitals, spaces, hidden characters, dashes, apostrophes and quotes (share/lookalikes.stet, share/movement.stet).
- A result is refused until that copy is handed in. It then has each line's verdict, totals that agree with those, and the balance that the slips come to, for the trainee and the senior clerk alike (src/reviews.stet, src/reports.stet). Which note goes with a planted line is only tested.

**Proved of reports, records and reminders:**
- The reports count every first round that's handed in and no other copy, in all and by entry. The table of trainees has every round (src/reports.stet). The counts on an exercise's card are only tested.
- A record has each round that its trainee has handed in and no other, latest first, with their scores and totals (src/access.stet, src/records.stet). Its titles are only tested.
- In a report or a record, each kind of mistake that was planted is listed once, with the right counts, and ranked by the share missed and then the number. A record labels a kind weak exactly when it was missed at least half of the times that it was planted (src/tallies.stet).
- A wrong version is a slipped decimal exactly when only its litres differ, and one figure is the other times a power of ten (share/mistakes.stet). Telling the other kinds apart is only tested.
- Every reminder is an error that its trainee missed or didn't put right, in a round that they've handed in, with its exercise's title and its entry's note. Reminders can't change a copy, a mark or a score (src/reminders.stet).
- No reminder is from the exercise that they're checking or one that's linked to it, or about one of its slips. Of their other misses they get the first three, by latest hand-in and then by line (src/reminders.stet, src/access.stet).
- A new duplicate is linked to the exercise that it was made from, and so to all that that one is linked to. No later change undoes a link between two exercises that still exist (src/exercises.stet, src/rules.stet). That nothing else is linked is only tested.

**Only duplicating links two exercises, and earlier releases didn't record it.** Duplicates that those made, and months that were typed or loaded separately, are protected only by the rule about slips. There an edited slip counts as another slip, so a reminder can still give the answer to its line.

Missed before is read once, when its screen opens, so if the connection is lost then, it takes a reload. An older error that nobody can see becomes a bare reminder, with its kind and its note but neither version.

**The proofs go by the characters in a name, and not by how it looks.** Letters that only look alike count as different, and a name in Arabic or Hebrew can be drawn in another order. So a published error may be one that nobody can see. That capitals, spaces and the like never cost a catch is only tested, and isn't so for the Turkish İ and ı. REVIEWS.md has examples.

**Checked on each call, and tested:** that an entry's days are in its month, that there are at most 200, and that a new or edited one has no hidden difference or right-to-left mark in its names. Also that a round is dealt only if more errors that its trainee hasn't met remain than it plants.

**Only tested:**
- That the page, and starting a round, give away no planted line. Two trainees whose ledgers read the same, with opposite lines planted, get the same replies, words and styling (src/secrecy.tests). A test there also fails if trainees are given a new export, outside those for accounts.
- That nothing gives away a draft or another trainee's marks or record.
- That nobody is turned away while a different copy is left for them, that a later round has as many errors of their weak kinds as it can, and that the least planted errors come first. src/dealing.tests compares each deal with every copy that it could have been.
- That a copy which isn't handed in has no say in a round's aim, and when Go again is offered.
- That data from before there were rounds opens as round 1 (src/upgrade.tests).
- That starting a copy, saving a mark or handing in goes through when it should.
- That a hand-in waits for the browser's unsaved typing (src/handing_in.tests). It can't know of typing in another tab that the browser had no room to store, or that's begun there after Hand it in was pressed.
- That from 390 pixels up, the sample month shows every balance and mark without scrolling sideways (src/ledger_widths.tests). An exercise with much longer cask marks or figures may still scroll.
- That the screen doesn't move by itself off a flag that needs its correction (src/sheet.tests).
- Everything else that the page shows, that it keeps a typed correction, and what happens with stale screens, slow saves, races, lost replies and crashes.

A trainee's browser has the slips and the ledger, as their desk would, so a script could compare the two for them.

## The code

- share/ has movements, balances and the kinds of mistake, which the server and the page both use.
- src/ is the server. Start with state.stet, rules.stet and access.stet.
- site/ is the page, which starts in site/src/app.stet.

The page uses Stet's look, data table, dialogs, menus, tabs, toasts, tooltips, shortcuts, icons and saved drafts. It leaves out these parts:
- The data table's grid, since a correction is saved as a whole line, and mustn't replace what the ledger says.
- Panes, since the slip has one useful width, and moves above the ledger on a phone.
- The diff view, which compares prose and code, where a result compares single figures.
- Sortable lists, since entries go in order of date.

## Putting it online
Stet's pages are experimental, and `stet doc KNOWN.pages` lists their known bugs.

If your data is from before there were rounds, back it up first. It's converted at the first start, and the earlier release can't open it after that. Nor can a release from before duplicates were linked open data in which one has been.

For a hosting service, run `stet release --verify --target x86_64-linux-gnu` and then `stet deploy docker`, which adds a Dockerfile and out/backup. Ship everything in out/, and give it these settings. `stet doc DEPLOY BACKUPS` has the rest.
- HOST=0.0.0.0 serves other machines, and PORT is 8080 by default. HOSTS lists the names that people call it by, separated by commas, such as notes.example.com or a router's nas.lan or nas.fritz.box. The server refuses any other, apart from an address or a local name such as localhost.
- STET_BEHIND_PROXY=https says that a proxy in front of it handles TLS. With no proxy, as on a local network, set it to `none`. Passwords and cookies then travel unencrypted.
- DATA is the folder that it saves in, which has to be on a disk that lasts. After the first start, set DATA_THERE=1, so that it won't start empty if that disk is missing. Back it up with `out/backup --from FOLDER --to NEW_FOLDER`, and never with cp.
- ADMIN_EMAIL and ADMIN_PASSWORD add an admin. Use an address that's yours, since its mail can reset the password. If no admin can sign in, a new address adds another.
- SMTP is the mail relay's HOST:PORT, and SMTP_LOGIN is user:password@HOST if it needs a login. MAIL_FROM is the sender's address, and SITE_URL is where a mail's links lead.
