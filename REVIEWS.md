# Reviews

## 2027-01-08, at de98e43
I found three bugs, and saw each in the built program. None gives a result the wrong status, or lets anyone change what isn't hers.

### What I tried
- 1,800 random changes by two authors and a maintainer, with every status, each offer to retire and each correction's fate compared with a model of my own. Their downloaded sheets all imported as clear results.
- Sheets with odd titles and step names, line breaks in cells, and each kind of line ending. 990 random titles came back unchanged from a download. Odd titles were mailed through a relay too.
- A visitor, a colleague and an admin calling what isn't theirs, numbers far out of range, six confirmations of one replacing sheet at once, and two revisions of one defect that cross.
- Retiring and putting back 10,000 results with full descriptions or 200 inputs each, and then a restart. Each took under a second, as did retiring 10,000 from Chromium.
- The forms, their drafts, Back with a dialog open, and choosing and downloading files, in scenes or in Chromium.

### Bugs, worst first
**1. Recording one more result can lock everyone out of the register, and nothing in the app undoes it.**
- Input: list the steps Flat and Stack, and record R1 (1.0, Flat). Post 200 defects in Flat, each from 1.0 and fixed in a later version. Import 16 sheets of 1,000 rows (2.0.0, Stack, input R1), and record more of the same one at a time, up to R16385. With 60 defects, it happens at R65537.
- Right answer: the register can still be read. README.md said that at its memory limit "a further defect or correction is refused". So a change that doesn't fit should be refused, or a maintainer should at least be able to withdraw a defect.
- What it did: it accepted R16385. From then on My reruns, Results, Defects, and the page of a result or a defect showed only "Something went wrong." (status 507). Withdrawing or revising a defect and retiring a result were refused too (413), and a restart didn't help.
- Posting defects gets partway there. With R1 and 10,000 such results, D247 to D250 are accepted, but from D247 on, the author's plan fails with 507. Only D251 is refused. At that size a defect can still be withdrawn.

**2. An input that's typed but not picked is saved without the warning that the result will be suspect.**
- Input: R1 is suspect. On Record a result, give a title, a safe version and a step. Type `R1` under "Earlier results that fed it", which is the last field, and click Record result. The last number of a list such as `R4, R1` does the same.
- Right answer: NOTES.md says "The form warns if it will be suspect". It certainly shouldn't give the all-clear.
- What it did: it showed "No known defect reaches this result." up to the click, and saved a Suspect result. The only hint was the badge on R1 among the suggestions.
- It's worse on Correct the record, where NOTES.md promises a warning because the change can't be taken back. With a clear R2 that feeds R3, give the reason first, type `R1` as an input, and click Save correction. No warning was shown, R2 and R3 became Suspect, and taking R1 out again was refused.

**3. The replacement form takes seconds for each key, if the result has thousands of inputs.**
- Input: record a mosaic from 3,650 results, as many as the nightly flats in test/large_register.py. Open its Record a replacement in Chromium, and type in Title.
- Right answer: typing keeps up. A replacement's form is filled in with all those inputs, and nothing limits their number.
- What it did: each key took 0.9 s. With 10,000 inputs the form took 11 s to open and each key took 5.9 s, which is two minutes for a title of 20 characters. It did save.

### For the owner to decide
These follow README.md and NOTES.md, but could hurt someone. I tried each.
- **An input that was recorded late leaves later work Clear.** Ann's R1 feeds Bo's R2, and only then does she record the flat that R1 used, as R3. No correction can add it, so she replaces R1 with R4, whose input is R3. A defect in R3 makes R4 Suspect, but R2 stays Clear, though it came from the same flat. Should a correction be able to add a later input?
- **A result can get out from under a defect while that's withdrawn.** Withdraw D1, correct R3's version, and reinstate D1. R3 and what was built on it are Clear, and only R3's history shows why. Should reinstating point such results out?
- **A plan waits for a colleague who has left.** Once Bo is disabled, his suspect result is still Ready in Ann's plan, and hers is Waiting and left out of her sheet. Nothing tells her that he's gone. Should it?
- **A colleague's results aren't retired with the box ticked.** That's the open question in NOTES.md, and it still needs an answer.
- **A sheet's version that has become a date is accepted.** `02.04.2001` is read as version 2.4.2001, and previews as Clear where 2.4.1 is Suspect. A spreadsheet that writes dates with dots may do that to 2.4.1, though I had none to try. Should leading zeros be refused?
- **The same row twice in one sheet gets no duplicate warning,** since rows are only compared with saved results. Neither copy could ever be deleted.
- **Private notes can be read in the store's files.** The form says only that no other member can read them.
