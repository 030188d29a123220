# Notes

## Open questions
- **How far apart are twins that are ranked side by side?** We say 0, and count the proofs between them. That's how far their version's place would move if the other twin were counted, so it's in the same units as a lead. If we said 1, a ballot in which everyone saw every difference, and nine in ten agreed, would be too close to see.
- **Is there one ranking, or one for each size?** One. Each figure shows its version at both sizes.
- **Is the turnout a tally?** We say no. Everyone sees how many have voted, since the lead needs that to know when to close. Nobody sees who.
- **What if hardly anyone votes?** A result from one or two rankings would give them away, so it's withheld. With more, a total can still tell: if a version's average place is 1.00, everyone who voted put it first.

## Rules that always hold
Who may do what
- A visitor sees only the sign-in form. Nobody joins without an invitation.
- A member sees every ballot, votes in the open ones, and reads the results.
- A lead designer can also draft ballots, open them, and close their own. Nobody else sees their drafts.
- An admin can also close anyone's ballot. Only an admin invites people, disables them or gives roles, so a lead can't choose their voters.

The ballot
- Exactly one version appears twice. The server picks it at random, each as likely as any other, and no two other figures are alike.
- Once a ballot is open, its question, versions, twins and deadline never change, and it's never deleted.
- Each member has their own shuffle, which shows every proof once, and is the same whenever they return.
- A member has one ranking in each ballot. It places every figure once, and only they can cast or change it.
- Nobody votes after closing, or once the deadline has passed.
- A closed ballot never reopens, and its result never changes.

Secrets
- Until closing, nobody sees an open ballot's labels, slider values, twins or tallies. That includes its lead and the admins.
- Nobody is ever shown another member's ranking, or whether they voted.
- Fewer than three rankings are never counted.

The count
- A result counts every saved ranking once, and each place in it counts for the drawing that its member saw.
- Appearing twice gives a version no advantage: the standings are what they would be if the duplicate had never been shown.
- The version with the best average place wins.
- A lead that's smaller than the twins' gap is called too close to see. So is a tie for first.

## Other rules
- A ballot has two to six versions, each with its own label and its own settings.
- The sliders change only the letter on trial. The letters around it stay as they are.
- Each test word contains the letter on trial, and up to ten letters, all of which the page can draw.
- A deadline is optional, and has to be within the next year. A ballot can be closed before it.
- A ranking can be changed, but not withdrawn.
- A member who is invited while a ballot is open can vote in it. The ranking of one who is disabled still counts.
- A lead that exactly equals the twins' gap stands.
- Everyone can change their own name.
- Any lead can copy a closed ballot into a new draft.
- After closing, each member sees their own figures with their labels, and how far apart they put the twins.
- An uncast ranking survives a reload of its tab, and unsaved work on a draft stays in that browser. Signing out erases both.
