# Notes

## Open questions
- **Should a ballot with two versions show its average places?** We say yes, as for any other. The result never states how many preferred first place, but with two versions an average of 1.20 from five voters can only be four to one.
- **In a tie for first, whom are the other rivals measured against?** We say the tied version that the standings list first, which is the earliest in the lead's draft. That can decide whether a third version is marked "Could be luck", but never the verdict.
- **Should someone get their place on a roll back if their invitation is deleted, and they're invited again?** We say no, since that's a new account, and an admin could otherwise hand the place to anyone. Their name stays on the roll. Inviting them again without deleting them keeps their place.

## Rules that always hold
Who may do what
- A visitor sees only the sign-in form. Nobody joins without an invitation.
- A member sees every ballot and its roll, votes in the open ones whose roll they're on, and reads the results.
- A lead designer can also draft ballots, open them, and close their own. Nobody else sees their drafts.
- An admin can also close anyone's ballot. Only an admin invites people, disables them or gives roles, so a lead can't choose their voters.

The roll
- A ballot's roll is everyone who is a member or is invited when it opens, except those who are disabled. Nobody else votes in it.
- The roll never changes. It shows no addresses, and never tells who voted.

The ballot
- Exactly one version appears twice. The server picks it at random, each as likely as any other, and no two other figures are alike.
- Once a ballot is open, its question, versions, twins and deadline never change, and it's never deleted.
- Each member has their own shuffle, which shows every proof once, and is the same whenever they return.
- A member has one ranking in each ballot. It places every figure once, and only they can cast or change it.
- Nobody votes after closing, or once the deadline has passed.
- A closed ballot never reopens, and its result never changes, even if a later release judges leads differently.

Secrets
- Until closing, nobody is shown an open ballot's labels, slider values, twins or tallies. That includes its lead and the admins.
- Nobody is ever shown another member's ranking, or whether they voted.
- Fewer than four rankings are never counted.
- A result never states how many voters preferred one version to another.

The count
- A result counts every saved ranking once, and each place in it counts for the drawing that its member saw.
- Appearing twice gives a version no advantage: the standings are what they would be if the duplicate had never been shown.
- The version with the best average place comes first.
- A lead that's smaller than the twins' gap is called too close to see. So is a tie for first.
- Otherwise first place wins only if it beats guessing against every rival. If it doesn't, the verdict is "Could be luck", on the list of ballots too. Its margin is the number of voters who put it above that rival, less the number who put it below, with the duplicate struck out. That has to be positive, and its square at least three times the number of voters.

Ballots from before there were rolls
- They keep their rules, whether they're open or closed. They have no roll, so any member can vote. Three rankings are counted, and a win needn't beat guessing.

## Other rules
- A ballot has two to six versions, each with its own label and its own settings. Labels that differ only in case or extra spaces are the same.
- "Add a version" suggests a label that no version on the bench has.
- The sliders change only the letter on trial. The letters around it stay as they are.
- Each test word contains the letter on trial, and up to ten letters, all of which the page can draw.
- A deadline is optional, and has to be within the next year. A ballot can be closed before it.
- A ranking can be changed, but not withdrawn.
- After "Cast ballot", the keyboard's focus stays within "Your ballot", and not on a control that clears the ranking.
- The roll gives the names as they were at opening, alphabetically, and marks those who were only invited.
- Before opening, the lead sees the roll, with a warning if it has fewer than four. They may still open.
- A member who isn't on the roll sees the figures and the result, and is told why they can't vote.
- Someone who is disabled later stays on the roll, and their ranking counts.
- Twins that are side by side are 0 apart. A lead that exactly equals the twins' gap isn't too close to see.
- The standings mark each rival that's too close to see, and each other one against which first place doesn't beat guessing. The result says how many voters had to prefer first place to each rival.
- Everyone sees how many have voted.
- A member gives one ranking for both sizes.
- Everyone can change their own name.
- Any lead can copy a closed ballot into a new draft.
- After closing, each member sees their own figures with their labels, and how far apart they put the twins.
- An uncast ranking survives a reload of its tab, and unsaved work on a draft stays in that browser. Signing out erases both.
