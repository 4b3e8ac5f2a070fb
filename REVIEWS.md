# Reviews

Of the bugs below, only bug 3 is still open. The open question about colleagues' results is now a rule, and a plan no longer grows slow or huge with shuffled defects or thousands of inputs. A register that would stop opening is now refused as full.

## 2027-01-08, at de98e43
I found three bugs, and saw each in the built program. None gives a result the wrong status, or lets anyone change what isn't hers.

### What I tried
- 1,800 random changes by two authors and a maintainer, with every status, each offer to retire and each correction's fate compared with a model of my own. Their downloaded sheets all imported as clear results.
- Sheets with odd titles and step names, line breaks in cells, and each kind of line ending. 990 random titles came back unchanged from a download. Odd titles were mailed through a relay too.
- A visitor, a colleague and an admin calling what isn't theirs, numbers far out of range, six confirmations of one replacing sheet at once, and two revisions of one defect that cross.
- Retiring and putting back 10,000 results with full descriptions or 200 inputs each, and then a restart. Each took under a second, as did retiring 10,000 from Chromium.
- The forms, their drafts, Back with a dialog open, and choosing and downloading files, in scenes or in Chromium.

### Bugs, worst first
**1. Recording one more result can lock everyone out of the register, and nothing in the app undoes it.**
- Input: list the steps Flat and Stack, and record R1 (1.0, Flat). Post 200 defects in Flat, each from 1.0 and fixed in a later version. Import 16 sheets of 1,000 rows (2.0.0, Stack, input R1), and record more of the same one at a time, up to R16385. With 60 defects, it happens at R65537.
- Right answer: the register can still be read. README.md said that at its memory limit "a further defect or correction is refused". So a change that doesn't fit should be refused, or a maintainer should at least be able to withdraw a defect.
- What it did: it accepted R16385. From then on My reruns, Results, Defects, and the page of a result or a defect showed only "Something went wrong." (status 507). Withdrawing or revising a defect and retiring a result were refused too (413), and a restart didn't help.
- Posting defects gets partway there. With R1 and 10,000 such results, D247 to D250 are accepted, but from D247 on, the author's plan fails with 507. Only D251 is refused. At that size a defect can still be withdrawn.

**2. An input that's typed but not picked is saved without the warning that the result will be suspect.**
- Input: R1 is suspect. On Record a result, give a title, a safe version and a step. Type `R1` under "Earlier results that fed it", which is the last field, and click Record result. The last number of a list such as `R4, R1` does the same.
- Right answer: NOTES.md says "The form warns if it will be suspect". It certainly shouldn't give the all-clear.
- What it did: it showed "No known defect reaches this result." up to the click, and saved a Suspect result. The only hint was the badge on R1 among the suggestions.
- It's worse on Correct the record, where NOTES.md promises a warning because the change can't be taken back. With a clear R2 that feeds R3, give the reason first, type `R1` as an input, and click Save correction. No warning was shown, R2 and R3 became Suspect, and taking R1 out again was refused.

**3. The replacement form takes seconds for each key, if the result has thousands of inputs.**
- Input: record a mosaic from 3,650 results, as many as the nightly flats in test/large_register.py. Open its Record a replacement in Chromium, and type in Title.
- Right answer: typing keeps up. A replacement's form is filled in with all those inputs, and nothing limits their number.
- What it did: each key took 0.9 s. With 10,000 inputs the form took 11 s to open and each key took 5.9 s, which is two minutes for a title of 20 characters. It did save.

### For the owner to decide
These follow README.md and NOTES.md, but could hurt someone. I tried each.
- **An input that was recorded late leaves later work Clear.** Ann's R1 feeds Bo's R2, and only then does she record the flat that R1 used, as R3. No correction can add it, so she replaces R1 with R4, whose input is R3. A defect in R3 makes R4 Suspect, but R2 stays Clear, though it came from the same flat. Should a correction be able to add a later input?
- **A result can get out from under a defect while that's withdrawn.** Withdraw D1, correct R3's version, and reinstate D1. R3 and what was built on it are Clear, and only R3's history shows why. Should reinstating point such results out?
- **A plan waits for a colleague who has left.** Once Bo is disabled, his suspect result is still Ready in Ann's plan, and hers is Waiting and left out of her sheet. Nothing tells her that he's gone. Should it?
- **A colleague's results aren't retired with the box ticked.** That's the open question in NOTES.md, and it still needs an answer.
- **A sheet's version that has become a date is accepted.** `02.04.2001` is read as version 2.4.2001, and previews as Clear where 2.4.1 is Suspect. A spreadsheet that writes dates with dots may do that to 2.4.1, though I had none to try. Should leading zeros be refused?
- **The same row twice in one sheet gets no duplicate warning,** since rows are only compared with saved results. Neither copy could ever be deleted.
- **Private notes can be read in the store's files.** The form says only that no other member can read them.

## 2027-01-08, second review, at 1465712
I looked where the review above didn't, and found three more bugs, each seen in the built program. The code hasn't changed since that review, so bugs 1 to 3 are still open, and these go on from 4.

### What I tried
- 1,200 random changes by three authors and a maintainer. Who was mailed and for how many results (332 mails), each defect's figures, the plans' totals, a combined filter and the lineage's counts all matched a model of my own.
- A relay that refuses one member's 40 mails, for good or for now. A colleague's mail still went at once.
- Inviting someone twice or over a higher rank, withdrawing or disabling an invitation, odd addresses, restarting with a member's address as ADMIN_EMAIL, and a colleague signing in on a disabled member's open tab.
- Data from before corrections (6939660), a second server on one folder, a linked folder, and a store that's cut short or has a bit flipped. Nothing was lost without a warning.
- In Chromium: drafts whose result has changed meanwhile, typing and pasting inputs, double clicks, odd addresses, odd versions in a defect, and filtering by steps with commas or colons.
- Registers with thousands of inputs to each result, with long descriptions, and with defects posted out of order.

### Bugs, worst first
**4. One defect can take away every member's plan and replacement form, in a register of under 5,000 results.**
- Input: Ann imports 3,650 nightly frames (1.0.0, Flat), and records 1,000 light curves (1.0, Stack), each with all the frames as inputs. Bo has one clear result of his own. Post D1: Flat, from 1.0, fixed in 1.1.
- Right answer: Ann has 3,650 Ready reruns and 1,000 Waiting, and Bo has none. README.md gives the limit as about 250 defects that each reach 10,000 results, and says that a defect that doesn't fit is refused.
- What it did: it accepted D1. My reruns then showed only "Something went wrong." (status 507), even to Bo. The download failed too, and so did Record a replacement, even for Bo's clear result. A restart didn't help. Withdrawing D1 did, but that calls all of Ann's results Clear.
- It begins between 960 and 970 light curves. 10,000 light curves from 365 frames fail too. Unlike bug 1, it takes just one defect, and the result and defect screens still work.

**5. A replacement that was begun before a correction loses the corrected steps and inputs, and is saved as Clear.**
- Input: Ann has R1 (1.0, Flat), R2 (2.0, Flat) and R3 (2.0, Stack, input R2). D1 is in Flat from 1.0, fixed in 1.1, and D2 is in Stack from 2.0, fixed in 2.1. She opens Record a replacement for R3, and types the version 2.1. She then follows the form's link "correct its record", and adds the step Astrometry and the input R1. She opens Record a replacement again, which now has both. It offers what she typed earlier, and lists only "Software version 2.1". She clicks Continue here, and saves.
- Right answer: the form keeps R1 and Astrometry, and warns that the result will be suspect, or else it says that the record has changed. NOTES.md says of a correction, "From then on, everything goes by the corrected record." The form does point out an input that was replaced meanwhile, and the correction form points out a newer correction.
- What it did: Continue here took R1 out and unticked Astrometry, with no notice, and showed "No known defect reaches this result." The replacement was saved as Clear, with only Stack and R2, and R3 left her plan. So a rerun that used the suspect R1 is called Clear, unless she spots what's missing.
- The same happens with no Continue here, if she has begun the form and makes the correction in another tab.

**6. Typing the number of an input that's already there adds a different result.**
- Input: the register has R1 to R19. On R1's page, click Build on this, which fills in R1. Type `R1` under "Earlier results that fed it", wait for the suggestions, and press Enter, as she would for any other number.
- Right answer: the inputs are still just R1. She named that very result, and if it isn't there yet, the same keys add R1.
- What it did: it added R19, and the result was saved with R1 and R19 as its inputs. The only sign was R19's chip, which is easy to miss among a replacement's many inputs. Once a defect reaches the result through R19 alone, no correction can take that input out.

### For the owner to decide
None of these breaks a rule, but each could hurt someone. I tried each.
- **A sheet's replacement with no inputs comes out Clear.** A replacing row's blank title keeps the old one, but blank inputs, or no such column, mean none. So the rerun of a result with a suspect input previews and saves as Clear, with no warning. The import screen's own example has such a row. Should the preview point it out?
- **Narrowing a defect clears results without saying so.** Changing a first version from 1.0 to 1.0.1 took seven results out of its reach. The dialog said only "This doesn't reach any result that's in use." Unlike Withdraw, it has no warning and asks for no reason. Should it count what it would let go?
- **An invitation outlasts whoever sent it.** An admin invited a second address as an admin, and was disabled. The link still worked, and made a new admin. Should disabling someone end the invitations that she sent?
- **Renaming leaves no trace.** Renaming the step Flat to Dark changes what every old result and defect says, and no history shows it. A member can also take a colleague's exact name, and astronomers see only names.
- **The plan is slow if defects weren't posted in the order of their versions.** With the 500 defects of slow/other_shapes.py shuffled, My reruns took 10 s, against 0.13 s in order. With 200 such defects it took 1.5 s.
- **My reruns can be a 41 MB reply.** That's with the nightly flats of test/large_register.py, once the last flat is rerun as advised. It's 0.5 MB compressed, and took 1.5 s to show here.
- **Bug 1 can happen with no defects at all.** With descriptions of 1,950 characters, a one-row preview failed at 80,000 results. At 120,000, so did the plan and the result and defect screens.
- **Editing an imported location of two lines joins them.** `/a/one.fits` and `/a/two.fits` become `/a/one.fits/a/two.fits` in Edit details, and are saved so if she types in that field.
