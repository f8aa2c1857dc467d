# Reviews

## 2027-01-08, at 8ba8f70

Four small bugs, each of which can cost a trainee a catch or give them a false alarm. Three need names in Arabic, Hebrew or Turkish, and one needs two tabs. I found no lost data, panic, wrong balance or leak between users.

### What I tried
- **The built server, at full size.** Thirty trainees, four at a time, did 1,470 rounds of two exercises with 200 entries each. Every balance, score and note agreed with a separate model, as did the reports' totals. No two copies were alike, nobody met an error twice, and the slowest call took 0.2 s. After `kill -9`, a report, a ledger, a record and its reminders were as before.
- **Strangers.** A visitor and a trainee were refused the answers, the reports and others' records. A senior clerk couldn't take over an account by inviting it, or disable an admin.
- **The page in Chromium,** from 390 to 1280 pixels wide: the keys on a 200-line ledger, Go again, paged tables, the entry form, markup and long text in names, bad addresses, and Back after signing out.
- **Scenes:** two tabs, two devices and two senior clerks on one line; slow, lost and doubled saves; a restart with Missed before open; full storage; two accounts on one device; figures typed in four languages; and random presses.
- **Not tried:** backups, a real mail relay, and an older exercise that's open with an error that nobody can see.

### Bugs, worst first

**1. On a phone, a sound line can show a different cask mark from its slip.**
- Input: an entry whose slip is from `كسارة`, with the cask mark `14-0388`. A trainee whose copy has that line sound opens it at 390 pixels wide.
- Right answer: "The ledger says" shows `14-0388`. NOTES.md says that every line that isn't planted is as on its slip.
- What it did: the slip showed `14-0388`, and "The ledger says" showed `0388-14`, straight after "From". A phone's ledger has no column for the cask, so a careful trainee would flag the line, which is a false alarm.

**2. An error that nobody can see is published and dealt.**
- Input: a slip whose cask mark is a Hebrew alef, a hyphen and 12 (`\u{5d0}-12`), with the wrong version `12-\u{5d0}`. Neither has a hidden character.
- Right answer: the two look different on the page, or else the entry is sent back. NOTES.md says that a wrong version "is published only if a reader can see how" it differs.
- What it did: it was saved, published and dealt. The planted line, the sound line and the slip all showed the same characters in the same order, with the 12 on the left.

**3. A right correction is marked wrong for its capitals, if it has a Turkish i.**
- Input: the slip says `Işık Bond` and the ledger says `Aydın Bond`. The trainee corrects it to `IŞIK BOND`, and hands in.
- Right answer: caught. NOTES.md says that names are compared without regard to capitals.
- What it did: missed, with "the correction had IŞIK BOND, but the slip says Işık Bond." So was `izmir bond` for `İzmir Bond`. German and French capitals were caught.

**4. A copy can be handed in while the same browser has an unsaved correction.**
- Input: the slip says 1260.00 litres and the ledger 1620.00. Flag the line, save 1206 as its correction, press Hand in, and leave the question open. In a second tab, change the correction to 1260 without saving. Back in the first, press "Hand it in".
- Right answer: "Save the correction that you've typed…", as Hand in says in the second tab. NOTES.md says that a hand-in on that device waits until the typing is saved or discarded.
- What it did: handed it in with 1206, as a miss. The unsaved 1260 was only mentioned afterwards, at the foot of the result.

### For the owner to decide
README.md or NOTES.md names each of these gaps. I saw each happen, and each could hurt someone.
- **Missed before can give the answer to a planted line in a mended duplicate.** Ann missed "540.00 for 450.00" in Cask store. A senior clerk duplicated it and mended a typo in the slips' firm, from "Stil house" to "Still house". Ann's new copy had that same error planted, and her panel gave both figures. Duplicating is the only way to mend an exercise that's in use.
- **Missed before leaves out the exercise that's being checked,** which the ticket didn't ask for. So a trainee who only goes again at one exercise never has the panel. NOTES.md has this as its open question.

The owner has already settled these, and they still behave as NOTES.md says.
- A Cyrillic `С-12` can be published as the wrong version of a Latin `C-12`, and typing the Latin one for a slip that has the Cyrillic is a miss.
- With four entries and one error, one trainee's three rounds and another's first leave no copy for a third trainee.
- A trainee who is made a senior clerk can read the answers, and go on with their copy once they're a trainee again.

## 2027-01-08, at 1163ce9

A second look at the same code, where the first didn't go. I found three more small bugs, all on the screen where a trainee checks a copy. One needs only a slow connection, and two let a copy be handed in past an unsaved correction. I found no lost saved data, panic or leak between users. I didn't try the four bugs above again.

### What I tried
All of it was on the built server, with its page in Chromium.
- **Mail,** through a small relay of my own: refused and deferred addresses among good ones, the relay down across a `kill -9`, an invitation withdrawn before it went, and joining with an address that's invited or taken. ADMIN_EMAIL didn't promote a trainee or a demoted admin.
- **The data folder:** cut short, altered, missing a file, reached through a link, replaced while in use, and opened by a second server. Each time it either had the last hand-in, or refused and said why.
- **Data from the first release** (4d0e927), with an open exercise whose errors can't be seen.
- **A class at work.** Thirty trainees ticked 200-line ledgers at once, with 600 rounds behind them and the reports open. No mark was refused, and the slowest took 19 ms. Going again at once, they were dealt all 66 copies of a small exercise, each once.
- **Writing an exercise:** suggestions, clearing part of a wrong version, leap years, the largest figures, and another senior clerk editing, removing, renumbering or publishing under an open form.
- **Checking a copy:** sixteen odd ways to type a figure, double clicks, keys behind a dialog, ten tabs, a session that ends in mid-correction, and Back and Forward between results.
- **Not tried:** a relay with TLS or a login, and backups, since `stet deploy backup` in this copy of Stet writes no out/backup.

### Bugs, worst first

**5. Flagging a line just after ticking it moves on to the next line, with no form for the correction.**
- Input: on a connection that takes 600 ms, press "It agrees" on line 1, and half a second later "Flag this line". The keys T and F do the same, and so does 300 ms with a quicker second press.
- Right answer: the screen stays on line 1 and asks "What should line 1 say?", since the flag was the last thing asked for, and a catch needs its correction. It does that on a connection that takes 1.5 s.
- What it did: flagged line 1, and showed slip 2 with "It agrees" and "Flag this line", as if only the tick had counted. There was no notice.

**6. A correction that's typed at a ledger's address with a slash on the end is passed over, and never mentioned.**
- Input: the slip says 1260.00 litres and the ledger 1620.00. Open `/ledgers/ID/`, flag the line, and type 1260 without saving. Press Exercises, then Continue, and hand in. None of the app's own links has that slash.
- Right answer: the 1260 is still there, and Hand in waits. NOTES.md says that typing stays on that device, and that "Hand in there waits until it's saved or discarded".
- What it did: the form had 1620.00 again. Hand in gave only its usual warning of a flag with no correction, and the line was a miss. The 1260 wasn't shown, before or after.

**7. Hand in doesn't wait for an unsaved correction if its line has been unflagged on another device.**
- Input: on a laptop, flag that same line, type 1260 without saving, and close the tab. On a phone, press "Remove flag". Open the ledger on the laptop, and hand in.
- Right answer: Hand in waits until the 1260 is saved or discarded, by the same rule, which makes no exception for a line without a flag.
- What it did: handed it in, as a miss, and its question said nothing of the typing. The foot of the result then said "You typed this earlier, and it hasn't been saved."

### For the owner to decide
- **An older error that nobody can see becomes a reminder that says nothing.** NOTES.md says that it's still dealt, and counts as missed. With `C-2` on the slip and a non-breaking hyphen in the ledger, Missed before had "Wrong cask or lot" and its advice, but not what the ledger had or the slip said. The result was the same, and the trainee's record counted that kind as weak.
- **Missed before is read only once.** When its call failed for five seconds as the screen opened, a notice said that the server couldn't be reached. The panel then stayed away until a reload, though marking worked.
- **The ledger's last columns are out of sight on some tablets.** From 1025 to about 1130 pixels wide, and from 641 to over 700, the sample month has to be scrolled sideways to see its marks. At 1025 its balances are cut off too.
