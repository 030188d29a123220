# Notes

## Open questions
Please settle the first three before a real ballot is held.
- **Should a lead also have to beat chance?** We count the proofs between the twins, so side by side is a gap of 0, and a small ballot often "wins" by luck. If everyone ranks at random, two versions get a clear winner 81% of the time with 3 voters, and 46% with 9. Three versions get one 47% and 16% of the time. Calling side by side 1 would bring all of those to 7% or less, but nine sharp-eyed voters in ten would then be too close to see. A test against chance would avoid both, but isn't in the spec. Either change could also alter the verdicts of closed ballots.
- **How much may the totals tell?** A result from one or two rankings is withheld, and any other shows every average place. So 1.00 says that everyone put that version first. With three voters and three versions, one voter can usually work out the other two's orders, and knows whose they are if they agree. A lead can close a ballot at exactly three. A higher quorum, or showing only the winner, the lead and the gap, would tell less.
- **May an admin add voters to an open ballot, and close it?** We say yes. So an admin with one made-up member can vote twice, close after one real vote, and work out that member's order of the versions. A list of members that everyone can see, fixed at opening, would expose that.
- **Should one member be able to undo a result?** The gap is an average, so someone who spots the twins can rank them first and last. With six versions, that makes four agreeing voters too close to see. A median would resist it.
- **Must the twins be hidden from someone who measures?** We say no, and send outlines, which give away the slider values too. Pictures drawn by the server would be harder to measure, but the spec has the page draw the letters.
- **Is the turnout a tally?** We say no. Everyone sees how many have voted, since the lead needs that to know when to close. Nobody is told who, but can sometimes tell. Showing only "enough have voted" would hide more.
- **Is whoever runs the server trusted?** We say yes. They can read the rankings and the seals on its disk, so it shouldn't be a lead.
- **Is there one ranking, or one for each size?** One. Each figure shows its version at both sizes.

## Rules that always hold
Who may do what
- A visitor sees only the sign-in form. Nobody joins without an invitation.
- A member sees every ballot, votes in the open ones, and reads the results.
- A lead designer can also draft ballots, open them, and close their own. Nobody else sees their drafts.
- An admin can also close anyone's ballot. Only an admin invites people, disables them or gives roles, so a lead can't choose their voters.

The ballot
- Exactly one version appears twice. The server picks it at random, each as likely as any other, and no two other figures are alike.
- Once a ballot is open, its question, versions, twins and deadline never change, and it's never deleted.
- Each member has their own shuffle, which shows every proof once, and is the same whenever they return.
- A member has one ranking in each ballot. It places every figure once, and only they can cast or change it.
- Nobody votes after closing, or once the deadline has passed.
- A closed ballot never reopens, and its result never changes.

Secrets
- Until closing, nobody is shown an open ballot's labels, slider values, twins or tallies. That includes its lead and the admins.
- Nobody is ever shown another member's ranking, or whether they voted.
- Fewer than three rankings are never counted.

The count
- A result counts every saved ranking once, and each place in it counts for the drawing that its member saw.
- Appearing twice gives a version no advantage: the standings are what they would be if the duplicate had never been shown.
- The version with the best average place wins.
- A lead that's smaller than the twins' gap is called too close to see. So is a tie for first.

## Other rules
- A ballot has two to six versions, each with its own label and its own settings. Labels that differ only in case or extra spaces are the same.
- The sliders change only the letter on trial. The letters around it stay as they are.
- Each test word contains the letter on trial, and up to ten letters, all of which the page can draw.
- A deadline is optional, and has to be within the next year. A ballot can be closed before it.
- A ranking can be changed, but not withdrawn.
- A member who is invited while a ballot is open can vote in it. The ranking of one who is disabled still counts.
- A lead that exactly equals the twins' gap stands.
- Everyone can change their own name.
- Any lead can copy a closed ballot into a new draft.
- After closing, each member sees their own figures with their labels, and how far apart they put the twins.
- An uncast ranking survives a reload of its tab, and unsaved work on a draft stays in that browser. Signing out erases both.
