# Find the Planted Error

This is a web app in which trainee distillery clerks practise checking a stock ledger against its slips. The ledger is kept in litres of pure alcohol (LPA), which is bulk litres times strength.

A senior clerk writes an *exercise*, which is a month of warehouse slips, each with a tempting wrong version. Every trainee gets their own *copy* of the ledger, with a different few of the wrong versions planted in it. They flag and correct what they find, and hand the copy in to see what they caught, what they missed and their false alarms. The senior clerk sees which mistakes slip through most.

A trainee can then go again. Each new *round* has errors that they haven't met, and is aimed at the kinds that they miss. Their *record* shows how each round went, latest first. While they check a copy, a panel called Missed before reminds them of errors that they missed in other exercises.

## Trying it

You need Stet, and Node 22.15 or later. Start the server from this folder, and wait until it prints `Open http://127.0.0.1:8081`. It saves its data in data/.

    ADMIN_EMAIL=you@example.com ADMIN_PASSWORD=a-long-password stet run --watch

1. Open http://127.0.0.1:8081, and sign in with that address and password. An admin is also a senior clerk.
2. Press **Load the sample month**, and then **Publish**. The exercise has 16 slips, and plants 4 errors in each copy. Leave this window open.
3. Open the same address in another browser or a private window, and press **Create an account**. Enter `ann@example.com`, the name `Ann` and the password `another-long-password`, and press **Join**.
4. No mail is sent, and the server prints the code under "Your code to join". Enter it, and press **Join** again. Ann is now a trainee.
5. Press **Start**. Compare the highlighted line with its slip, and press **It agrees** for each line until you come to one that doesn't agree. Copies are dealt at random, so which line that is will vary.
6. Press **Flag this line**, change the form to say what the slip says, and press **Save correction**.
7. Press **Hand in**, and then **Hand it in**. Ann's result explains each of her four errors, under these totals:

       Errors caught: 1 of 4    Errors missed: 3    False alarms: 0
       True closing balance (LPA): 51,770.23

8. Go back to the first window. The exercise's report now has these totals, a chart of the kinds of mistake that were missed, and a row for Ann. **Mistakes** has the totals and the chart for all exercises together.

       Copies handed in: 1    Errors caught: 1 of 4    Errors missed: 3    False alarms: 0

To write a month of your own, press **New exercise**. An admin makes other senior clerks on the **People** screen, and can demote or disable any other admin. NOTES.md has the rest of the rules.

## Limits

**Size.** An exercise has up to 200 entries, and plants from 1 to 20 errors in each copy. A ledger with much longer cask marks or figures than the sample's may have to be scrolled sideways.

**Copies can run out.** No two copies of an exercise are alike, and none is held back for newcomers. With four entries and one error, one trainee's three rounds and another's first leave no copy for a third trainee.

**An exercise that's in use can't be edited.** To mend it, or to get more copies, a senior clerk duplicates it. The duplicate doesn't know who has met which errors.

**A trainee who wants to cheat can.**
- Their browser has the slips and the ledger, as their desk would, so a script could compare the two.
- In a later round, they can compare their corrected closing balance with the true one on an earlier result.
- If they're made a senior clerk for a while, they can read the answers, and then go on with their copy.

**Names are compared by their characters, and not by how they look.**
- Letters that only look alike count as different. A Cyrillic `С-12` can be published as the wrong version of a Latin `C-12`, and typing one for the other is a miss.
- Hebrew and Arabic can be drawn in another order, so an error that nobody can see can be published. An alef followed by `-12` looks the same as `12-` followed by an alef.
- On a phone or a tablet, the line that's repeated under the slip can look wrong when it's sound. After a firm's name in Arabic, the cask mark `14-0388` is drawn there as `0388-14`.
- Capitals can cost a catch if a name has the Turkish İ or ı. `IŞIK BOND` is a miss for `Işık Bond`.

**A reminder can give away an answer** if two exercises share a month but aren't linked. Only duplicating links them, so months that were typed or loaded separately aren't linked, and nor are duplicates that an earlier release made. A reminder about one of the copy's own slips is still left out, but an edited slip counts as another. If "Stil house" was mended to "Still house", "540.00 for 450.00" can be shown beside the line that has that error.

**A page only knows what it has heard.**
- Missed before is read once, when its screen opens. It takes a reload to show a later hand-in, or to recover if that reading failed.
- A flag from another device keeps the screen on its line only once the page has heard of it.
- A hand-in can't know of typing on another device. Nor can it know of typing in another tab that the browser had no room to store, or that's begun there after Hand it in was pressed.

**An earlier release could save an error that nobody can see,** such as `C-2` with a non-breaking hyphen. An exercise that's still open with one goes on dealing it, and it counts as missed. Its result and its reminder give its kind and its note, but neither version. Such an exercise can't be published or reopened, and a duplicate names the slip so that it can be mended.

**An upgrade can't always be undone.** Data from before there were rounds is converted at the first start, and its own release can't open it after that. Nor can a release from before duplicates were linked open data that has a linked one.

## What's proved and what's tested

These two commands check everything below, and take some minutes each.

    stet prove --thorough
    stet test --thorough --scripts

A proof holds for every input, and a test for those that it tries. The proofs cover what the server saves and replies, in calls that finish, and not how the page shows it. They trust Stet's store and its sign-in, and don't look again at what an earlier release saved.

### Proved

**Every change that the server can make keeps these rules,** which are also checked before it's saved (src/rules.stet).
- Only a senior clerk writes an exercise. A published one can't be edited, and one that has copies can't be withdrawn.
- An exercise is published only if it has more entries than it plants, each wrong version counts as different from its slip, and its true stock never goes below nothing.
- Only a trainee takes a copy, for themselves, of an open exercise. Only they mark it or hand it in, and neither the marks nor the hand-in can be changed afterwards.
- A new copy has exactly the number of wrong versions that was asked for, and every other line is as on its slip. It never changes, and is never removed.
- No two copies of an exercise have the same set of errors. That holds because each deal checks its choice against the earlier copies.
- Nobody is dealt an error that they've already met in that exercise, or a round before they've handed in the one before it.

**Nothing is given away before hand-in** (src/secrecy.stet). A trainee can read their ledger, their list of exercises, their record and their reminders. They can mark or correct a line, ask for the result early, and hand in. Apart from the ledger and the slips themselves, no reply or refusal to any of those depends on which lines are planted, or on whether a correction is right. The proofs don't cover starting a round, an earlier round's result, or how long a reply takes.

**A trainee's ledger is their own copy** (src/desk.stet, src/sheet.stet, src/state.stet).
- It has that round's lines, numbered from 1, each with its saved mark. They go by their slips' days, with a day's receipts before its removals, and none is left out.
- Each running balance is the one above it, plus or minus the pure alcohol on that line as the copy has it.
- A mark is saved only on the line and in the round that it's for, and a hand-in only in its round. Starting a round only adds that copy, and changes nothing if they already have it.

**A copy is marked by its slips** (src/marking.stet, src/reviews.stet, share/lookalikes.stet).
- A line is caught exactly when it's planted, and its correction changes it to agree with its slip in every part. An exact copy of the slip always does that, and the check on a correction refuses only one that changes nothing.
- Every planted error is caught or missed, and a false alarm is a flag on a sound line.
- Two names or cask marks count as the same only if they have the same characters in the same order, apart from capitals, spaces, hidden characters, dashes, apostrophes and quotes.
- A result is refused until its copy is handed in. It then has each line's verdict, totals that agree with those, and the balance that the slips come to, for the trainee and the senior clerk alike.

**Reports and records count what they should** (src/reports.stet, src/records.stet, src/tallies.stet, share/mistakes.stet).
- The reports count every first round that's handed in and no other copy, in all and by entry. The table of trainees has every round.
- A record has each round that its trainee has handed in and no other, latest first, with their scores and totals.
- Each kind of mistake that was planted is listed once, with the right counts, and ranked by the share missed and then the number. A record labels a kind weak exactly when it was missed at least half of the times that it was planted.
- A wrong version is a slipped decimal exactly when only its litres differ, and one figure is the other times a power of ten.

**Reminders are a trainee's own misses** (src/reminders.stet, src/exercises.stet).
- Each is an error that they missed or didn't put right, in a round that they've handed in, with its exercise's title and its entry's note. Reminders can't change a copy, a mark or a score.
- None is from the exercise that they're checking or one that's linked to it, or about one of its slips. Of their other misses they get the first three, by latest hand-in and then by line.
- A new duplicate is linked to the exercise that it was made from, and so to all that that one is linked to. No later change undoes a link between two exercises that still exist.

### Checked on each call, and tested

The server checks that an entry's days are in its month, that there are at most 200 entries, and that a new or edited one has no hidden difference or right-to-left mark in its names. It also checks that more errors remain unmet than a round would plant, which it works out from the round's number.

### Only tested

- The page gives away no planted line, and nor does starting a round. Two trainees whose ledgers read the same, with opposite lines planted, get the same replies, words and styling (src/secrecy.tests).
- Nothing gives away a draft, or another trainee's marks or record (src/access.tests).
- Publishing, starting a copy, saving a mark and handing in go through when they should.
- Nobody is turned away while a different copy is left for them. A later round has as many errors of their weak kinds as it can, and the least planted errors come first. src/dealing.tests compares each deal with every copy that it could have been.
- A copy that isn't handed in has no say in a round's aim, and Go again is offered when it should be (src/rounds.tests).
- Lines that tie stay in the order of entry, and nothing but duplicating links two exercises.
- Capitals, spaces and the like don't cost a catch, and the kinds of mistake other than a slipped decimal are told apart.
- A result has the right note for each planted line, a record has the right titles, and an exercise's card has the right counts.
- A typed correction is kept, and the hand-in waits for it (src/unsaved_typing.tests).
- The screen doesn't move by itself off a flag that needs its correction (src/slow_saves.tests).
- From 390 pixels up, the sample month shows every balance and mark without scrolling sideways (src/ledger_widths.tests).
- Data from before there were rounds opens as round 1 (src/upgrade.tests).
- Everything else that the page shows is only tested, and so is what happens with stale screens, races, lost replies and crashes.

## The code

- share/ has movements, balances and the kinds of mistake, which the server and the page both use.
- src/ is the server, with the tests of both it and the page. Start with state.stet for what's saved, rules.stet for what must always hold, and access.stet for who may see what.
- site/ is the page, which starts in site/src/app.stet. The screen for checking a copy is site/src/desk_screen.stet.

AGENTS.md says what to keep to when you change it, and where each rule is tested.

## Putting it online

Stet's web pages are experimental. This builds the server, with its page inside, as out/main. Ship everything in out/.

    stet release --target x86_64-linux-gnu

Run out/main with these settings in its environment.
- HOST=0.0.0.0 serves other machines, and PORT is 8080 by default. HOSTS lists the names that people call it by, separated by commas, such as ledgers.example.com. The server refuses any other, apart from an address or a local name such as localhost.
- STET_BEHIND_PROXY=https says that a proxy in front of it handles TLS. With no proxy, as on a local network, set it to `none`. Passwords and cookies then travel unencrypted.
- DATA is the folder that it saves in, which has to be on a disk that lasts. After the first start, set DATA_THERE=1, so that it won't start empty if that disk is missing.
- ADMIN_EMAIL and ADMIN_PASSWORD add an admin. Use an address that's yours, since its mail can reset the password. If no admin can sign in, a new address adds another.
- SMTP is the mail relay's HOST:PORT, and SMTP_LOGIN is user:password@HOST if it needs a login. MAIL_FROM is the sender's address, and SITE_URL is where a mail's links lead. Without mail, nobody can join or be invited.

The release has been built and started, on one machine. **These steps haven't been tried:**
- It hasn't served other machines, run behind a proxy, or sent mail through a relay that needs TLS or a login.
- It hasn't been put in a container. `stet deploy docker` stops for want of a tool that this copy of Stet leaves out, and `stet release --verify` can't verify the build for the same reason.
- It hasn't been backed up while running, since this copy of Stet can't build the program that does that. Don't copy the data folder while the server runs. Stop the server and copy the whole folder, as you should before each upgrade. A copy that was made that way has been opened.
