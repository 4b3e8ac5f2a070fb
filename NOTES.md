# Notes

## Rules that always hold
Who may see and do what:
- A visitor sees nothing of the register, and people join only by invitation.
- Every member sees every result, correction, defect and step, since a chain runs through other people's work.
- Every member may record results, in her own name only. Only its author can correct, replace, retire, put back or edit a result, even along with another. A maintainer or an admin can't, and her results stay hers after she leaves.
- Only maintainers list steps, post, revise or withdraw defects, and see email addresses. An admin is a maintainer too.
- Nobody else can read or change a member's private note on a result.

What's suspect:
- A result is suspect if it used a faulty step in an affected version, or has any suspect input, even when its own software was fixed. Nothing else makes it suspect, and a withdrawn defect doesn't count.
- Nothing that an author does clears a result that's already there, whether she records, replaces, imports, retires, puts back or corrects. So a correction is refused if a standing defect would no longer reach its result.
- A form never gives the all-clear for something other than what saving it would record.
- A replacement or a correction is never saved over a correction that she hasn't been told of, even one that was then corrected back.
- A Ready rerun, or a downloaded sheet, comes out clear if it's made as advised while the register is unchanged.
- In the order of reruns, a result's inputs come before it. So do their replacements, if those are suspect too, unless two reruns need each other, directly or through others. Then the older goes first, and takes a stand-in or is told to find another input. No rerun is held back for a newer one in its loop, even if that leaves several to find another input where one would do. If its other inputs put it after the newer anyway, it waits for that too.

What's kept:
- No change that's accepted leaves a member unable to open her plan, a result or a defect.
- A change is saved whole or not at all, and a refusal keeps what she typed. An import leaves the register just as recording its rows one by one would. Retiring or putting back changes just that result and those that the dialog counted.
- No result, defect or step is ever deleted, and a result's number and author never change.
- A result's version, steps and inputs change only by a correction, and its history has what they were, and when and why they changed. A defect's history has each change to what it reaches, with who made it and when. Neither history is ever rewritten.
- A result's inputs were recorded before it. Results and defects name only steps that are on the maintainers' list.
- A result is replaced at most once, by a later result of the same author, and that's never undone.

## Other rules
Versions, steps and people:
- There's one line of software, with numbered versions such as 2.4 or 2.4.1. They compare by number, so 2.10 is after 2.9, and 2.4 is 2.4.0. Tags such as 2.4-rc1 and commit hashes are refused.
- A defect's range includes its first affected version, and not the one with the fix. With no fix yet, it includes every later version. A bug that was fixed on two branches is posted as two defects.
- Two steps can't have names that differ only in case or surrounding space.
- Maintainers invite and disable astronomers. A disabled member's suspect results stay in her colleagues' plans. They can record their own version of such an input, and rerun from that.
- A search of over 1,000 characters finds nothing, and a filter that's far longer than ticking every box could make is refused.

Recording, replacing and correcting:
- A result needs at least one step. It may use a suspect, replaced or retired input, since the register has to say what was really done. The form warns if it will be suspect.
- A number that's typed among the inputs, and not yet picked, is saved with the rest, and counts for the form's warning. There's no all-clear while any of the inputs names no result.
- Among the inputs, Enter on a whole number such as R1 or r1 means that very result, and adds nothing if it's already there. It comes first among the suggestions, even if it can't be added, and she chooses another by a click or the arrow keys.
- An author may replace any of her results, suspect or not, and may edit its title, kind, location and description.
- She may correct a result's version, steps and inputs, whether it's in use, retired or replaced, and it stays so. She gives a reason, of up to 300 characters, and the checks on recording apply. It's refused if it changes nothing, or only the order of the steps or inputs. From then on, everything goes by the corrected record.
- A correction that leaves its result suspect is saved only once the form has warned of that. A click that comes sooner saves nothing and shows the warning, and a double click counts as one.
- A form is outdated once its result has been corrected since she began. It says so, and saving is refused. She starts a correction again. A replacement gives no forecast until she has had the corrected steps and inputs filled in, in place of the form's, and her version and details stay. If she has entered nothing yet, they're filled in at once, and the form says that. A sheet's rows are saved as they're written.

Plans and mail:
- A plan has the member's own suspect results, and the colleagues' ones that those wait for. A replaced or retired result can still be suspect, but is left out of reruns, emails and the Suspect filter.
- A rerun takes each input's newest replacement, even a retired one. If that's the rerun itself, it takes the input that was used. The form that replaces any result begins with those.
- If that input is suspect, and no earlier round reruns it, a rerun takes a stand-in: the newest clear result in that line of replacements, from the input that was used onward. The card and the form name both results, and the form fills the stand-in in. A clear or retired result gets none.
- Stand-ins are found afresh for each input that was used, and change no round and nothing that a rerun waits for. So a rerun that used two results from one line stays blocked by the newer if only the older finds a clear one. And it goes back to Waiting, and its form to the suspect input, once another rerun opens its loop, though it would still come out clear from the stand-in.
- A rerun is Ready if it would come out clear now. It's Blocked if no version from its own onward is free of defects in its steps, or if it has a suspect input that no earlier rerun replaces and nothing stands in for. Otherwise it's Waiting. An older version is never advised, even if it was sound.
- Each defect that reaches a result is shown with one chain, the shortest. A card names five inputs of each kind, and says that there are more.
- An author is mailed when posting, revising or reinstating a defect, or anyone's correction, even her own, makes that defect reach a result of hers that it didn't before. Nothing else mails her about her results, and each such defect has its own mail. The mail lists what the defect reaches when it's sent, and is dropped if that's nothing, or if she has been disabled. Until then it's tried again, however long the relay is down or refuses it.

Retiring:
- She may retire a result that she won't rerun, and put it back in use. A colleague's suspect result that was built on it stays in his plan, usually as Blocked, until he retires it or finds another input.
- A result is built on each of its inputs, and on whatever those are built on, even if they're replaced, retired or a colleague's. A replacement isn't built on the result that it replaces, unless its inputs lead there.
- The Retire dialog has a box, unticked at first, that also retires her results in use that are built on this one, suspect or clear. It counts them, and names the first ten by number and title, lowest number first. With none, there's no box.
- "Put back in use" offers the same for her retired results that are built on this one, however they were retired. With none, it acts at once.
- The dialog's list stays as it was when she opened it. If those are no longer the results that would go, confirming with the box ticked is refused. She's then shown the new list, with the box still ticked.

Importing a sheet:
- A sheet is CSV in UTF-8, with commas between its cells, of 1 to 1,000 results and up to 1,000,000 bytes. Rows have the numbers that a spreadsheet shows. Blank rows are skipped, even if they have commas.
- The first row names the columns, in any order or case: title, version, steps, and optionally inputs, kind, location, description, label, replaces and advised, which is ignored. Any other, a repeat, or a column with no name is refused. A row may leave off its last cells, but can't have more than the first row has.
- Each later row is one result of hers, with the checks on recording. A version needs all three numbers. A blank kind is Other.
- Steps and inputs are separated by semicolons, and one in a step's name is written twice, as in `Bias;; dark`. Steps and kinds go by the names that the screens show. Names and labels ignore case and surrounding space, and other text is saved as it's written.
- An input is an earlier row's label, or a result that's already in the register. R12 means that very result, even if the sheet replaces it. The R is needed, since 12 could be meant as a row.
- Labels are unique in the sheet, aren't saved, and can't have a semicolon or look like R12 or 12.
- Replaces names one of her results that's already in the register and hasn't been replaced, and no two rows name the same one. Such a row's blank title, kind or description keeps the old result's, and its blank location stays blank.
- A preview saves nothing. It lists the first 50 mistakes by row and column, one for each cell, and counts the rest. If the sheet's size, quotes or column names are wrong, its cells aren't checked yet. It also refuses a sheet that the register has no room for.
- With no mistakes, it counts the new results and the replacements, and shows which rows would be suspect, and by which defects. It warns of a row with exactly the title, version and location of one of her results, even a replaced or retired one, and names the newest of those. A row that replaces a result gets no such warning, since it can't be imported twice. If she changes the sheet, she has to preview it again.
- Confirming checks everything again, and saves the rows once, with consecutive numbers in their order. She then sees each row's number and its status now. Suspect rows are saved like any others, even if the preview had them clear.

Downloading her reruns:
- The sheet has her own Ready reruns, and her own Waiting ones that wait only for other rows of it. They're in the plan's order, from all its pages, up to the first 1,000. The screen says how many of hers are left out.
- A sheet that would be over 1 MB, once the advised versions are filled in, ends at the last row that fits, and the rest count as left out. Her locations could still take it over the limit, and she then has to leave off its last rows.
- Each row has a label such as new-R12, what it replaces, the title, the steps and the advised version. Its inputs are the replacement form's, with a row's label in place of each rerun that it waits for. Version and location are blank.
- No cell runs as a formula, and every title and step comes back unchanged when it's imported. For that, a ' goes before text that a spreadsheet would run or take for a number, as in '=1+1 or '007. An import takes such a ' off any title or step, so a title that really begins with one, such as '90s, needs two.

A full register:
- A register that an earlier release left over a limit is refused only the changes that take it further over.
