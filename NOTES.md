# Notes

## Open questions
- **What does a version look like?** We take one line of software, numbered like 2.4 or 2.4.1. Tags such as 2.4-rc1 and commit hashes are refused, since they have no sure order. A bug that was fixed on two branches is posted as two defects.
- **May an author correct how a result was made?** We say no, since an edit could clear everything that was built on it. She records a replacement instead. So if she left out a faulty step or mistyped the version, the results on the old record stay Clear, even once her replacement is flagged. Their pages only say that an input has been replaced. Likewise a step that's listed late is on no older result, so its defects miss them. The alternative is a correction that can only add steps, inputs or a second version, which could clear nothing.
- **What if an author has left?** The brief lets only her replace her results, so they stay suspect, and stay in her colleagues' plans. They can record their own version of such an input, and rerun from that.
- **Must a rerun take each input's newest replacement?** We say yes, even if that's retired. If it's suspect, the rerun waits or is blocked, though the input that was first used may be clear. The alternative is to fall back to the newest clear one, which its author has given up.
- **Where should a loop of reruns be broken?** No rerun is held back for a newer one in its loop, so several may be told to find another input where one would do. The alternative is to block just the oldest, and order the rest after it, which takes more rounds.
- **May a rerun go back to an older version?** We never advise that, so a defect with no fix blocks its reruns, even if the version before it was sound.
- **Who belongs to the collaboration?** Results are unpublished work, so people join by invitation only.

## Rules that always hold
Who may see and do what:
- A visitor sees nothing of the register.
- Every member sees every result, defect and step, since a chain runs through other people's work.
- Every member may record results, and only in her own name.
- Only its author can replace, retire or edit a result. A maintainer or an admin can't.
- Only maintainers list processing steps, and post, revise or withdraw defects. An admin is a maintainer too.
- Nobody else can read or change a member's private note on a result.
- Only maintainers see email addresses.

What's suspect:
- A result is suspect if it used a faulty step in an affected version, or has any suspect input, even when its own software was fixed. Nothing else makes it suspect.
- Replacing a result never clears the results that were built on the old one.
- In the order of reruns, a result's inputs come before it. So do their replacements, if those are suspect too, unless two reruns need each other, directly or through others. Then the older goes first, and is told to find another input. If its other inputs put it after the newer anyway, it waits for that too.

What's kept:
- A result is never deleted, and its author, version, steps and inputs never change.
- A result's inputs were recorded before it, and its steps are on the maintainers' list.
- A result is replaced at most once, by a later result of the same author, and that's never undone.
- A defect or a step is never deleted, and each change to what a defect reaches is in its history, with who made it and when. That history is never rewritten.
- A defect's step is on the maintainers' list.

## Other rules
- Versions compare by number, so 2.10 is after 2.9, and 2.4 is 2.4.0.
- A defect's range includes its first affected version, and not the one with the fix. With no fix yet, it includes every later version.
- A withdrawn defect makes nothing suspect.
- A result needs at least one step. It may use a suspect, replaced or retired input, since the register has to say what was really done. The form warns if it will be suspect.
- An author may replace any of her results, suspect or not, and may edit its title, kind, location and description.
- She may retire a result that she won't rerun, and put it back in use. That clears nothing.
- A replaced or retired result can still be suspect, but is left out of reruns, emails and the Suspect filter.
- A plan has the member's own suspect results, and the colleagues' ones that those wait for.
- A rerun is ready if it would come out clear now. It's blocked if no version from its own onward is free of defects in its steps, or if it has a suspect input that no earlier rerun replaces. Otherwise it's waiting.
- Each defect that reaches a result is shown with one chain, the shortest.
- An author is mailed when posting, revising or reinstating a defect makes it reach a result of hers that it didn't before. The mail lists what the defect reaches when it's sent, and is dropped if that's nothing, or if she has been disabled. Until then it's tried again, however long the relay is down or refuses it.
- A search of over 1,000 characters finds nothing, and a filter that's far longer than ticking every box could make is refused.
- Two steps can't have names that differ only in case or surrounding space.
- Maintainers invite and disable astronomers. A disabled member's results stay.
