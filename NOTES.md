# Notes

## Open questions
- **What does a version look like?** We take one line of software, numbered like 2.4 or 2.4.1. Tags such as 2.4-rc1 and commit hashes are refused, since they have no sure order. A bug that was fixed on two branches is posted as two defects.
- **May an author correct how a result was made?** We say no, since an edit could clear everything that was built on it. She records a replacement instead. So if she left out a faulty step, the results on the old record aren't flagged. Their pages only say that an input has been replaced.
- **Who belongs to the collaboration?** Results are unpublished work, so people join by invitation only.

## Rules that always hold
Who may see and do what:
- A visitor sees nothing of the register.
- Every member sees every result, defect and step, since a chain runs through other people's work.
- Every member may record results, and only in her own name.
- Only its author can replace, retire or edit a result. A maintainer or an admin can't.
- Only maintainers list processing steps, and post, revise or withdraw defects. An admin is a maintainer too.
- Nobody else can read or change a member's private note on a result.
- Only maintainers see email addresses.

What's suspect:
- A result is suspect if it used a faulty step in an affected version, or has any suspect input, even when its own software was fixed. Nothing else makes it suspect.
- Replacing a result never clears the results that were built on the old one.
- In the order of reruns, a result's inputs come before it.

What's kept:
- A result is never deleted, and its author, version, steps and inputs never change.
- A result's inputs were recorded before it, and its steps are on the maintainers' list.
- A result is replaced at most once, by a later result of the same author, and that's never undone.
- A defect or a step is never deleted.

## Other rules
- Versions compare by number, so 2.10 is after 2.9, and 2.4 is 2.4.0.
- A defect's range includes its first affected version, and not the one with the fix. With no fix yet, it includes every later version.
- A withdrawn defect makes nothing suspect.
