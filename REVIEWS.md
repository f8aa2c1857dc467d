# Reviews

## 2027-01-08, at 8ba8f70

Four small bugs, each of which can cost a trainee a catch or give them a false alarm. Three need names in Arabic, Hebrew or Turkish, and one needs two tabs. I found no lost data, panic, wrong balance or leak between users.

### What I tried
- **The built server, at full size.** Thirty trainees, four at a time, did 1,470 rounds of two exercises with 200 entries each. Every balance, score and note agreed with a separate model, as did the reports' totals. No two copies were alike, nobody met an error twice, and the slowest call took 0.2 s. After `kill -9`, a report, a ledger, a record and its reminders were as before.
- **Strangers.** A visitor and a trainee were refused the answers, the reports and others' records. A senior clerk couldn't take over an account by inviting it, or disable an admin.
- **The page in Chromium,** from 390 to 1280 pixels wide: the keys on a 200-line ledger, Go again, paged tables, the entry form, markup and long text in names, bad addresses, and Back after signing out.
- **Scenes:** two tabs, two devices and two senior clerks on one line; slow, lost and doubled saves; a restart with Missed before open; full storage; two accounts on one device; figures typed in four languages; and random presses.
- **Not tried:** backups, a real mail relay, and an older exercise that's open with an error that nobody can see.

### Bugs, worst first

**1. On a phone, a sound line can show a different cask mark from its slip.**
- Input: an entry whose slip is from `كسارة`, with the cask mark `14-0388`. A trainee whose copy has that line sound opens it at 390 pixels wide.
- Right answer: "The ledger says" shows `14-0388`. NOTES.md says that every line that isn't planted is as on its slip.
- What it did: the slip showed `14-0388`, and "The ledger says" showed `0388-14`, straight after "From". A phone's ledger has no column for the cask, so a careful trainee would flag the line, which is a false alarm.

**2. An error that nobody can see is published and dealt.**
- Input: a slip whose cask mark is a Hebrew alef, a hyphen and 12 (`\u{5d0}-12`), with the wrong version `12-\u{5d0}`. Neither has a hidden character.
- Right answer: the two look different on the page, or else the entry is sent back. NOTES.md says that a wrong version "is published only if a reader can see how" it differs.
- What it did: it was saved, published and dealt. The planted line, the sound line and the slip all showed the same characters in the same order, with the 12 on the left.

**3. A right correction is marked wrong for its capitals, if it has a Turkish i.**
- Input: the slip says `Işık Bond` and the ledger says `Aydın Bond`. The trainee corrects it to `IŞIK BOND`, and hands in.
- Right answer: caught. NOTES.md says that names are compared without regard to capitals.
- What it did: missed, with "the correction had IŞIK BOND, but the slip says Işık Bond." So was `izmir bond` for `İzmir Bond`. German and French capitals were caught.

**4. A copy can be handed in while the same browser has an unsaved correction.**
- Input: the slip says 1260.00 litres and the ledger 1620.00. Flag the line, save 1206 as its correction, press Hand in, and leave the question open. In a second tab, change the correction to 1260 without saving. Back in the first, press "Hand it in".
- Right answer: "Save the correction that you've typed…", as Hand in says in the second tab. NOTES.md says that a hand-in on that device waits until the typing is saved or discarded.
- What it did: handed it in with 1206, as a miss. The unsaved 1260 was only mentioned afterwards, at the foot of the result.

### For the owner to decide
README.md or NOTES.md names each of these gaps. I saw each happen, and each could hurt someone.
- **Missed before can give the answer to a planted line in a mended duplicate.** Ann missed "540.00 for 450.00" in Cask store. A senior clerk duplicated it and mended a typo in the slips' firm, from "Stil house" to "Still house". Ann's new copy had that same error planted, and her panel gave both figures. Duplicating is the only way to mend an exercise that's in use.
- **Missed before leaves out the exercise that's being checked,** which the ticket didn't ask for. So a trainee who only goes again at one exercise never has the panel. NOTES.md has this as its open question.

The owner has already settled these, and they still behave as NOTES.md says.
- A Cyrillic `С-12` can be published as the wrong version of a Latin `C-12`, and typing the Latin one for a slip that has the Cyrillic is a miss.
- With four entries and one error, one trainee's three rounds and another's first leave no copy for a third trainee.
- A trainee who is made a senior clerk can read the answers, and go on with their copy once they're a trainee again.
