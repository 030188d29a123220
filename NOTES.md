# Notes

## Rules that always hold
Who may do what
- A visitor sees only the sign-in form. Nobody joins without an invitation.
- A member sees every ballot, its roll and its result.
- A lead designer can also draft ballots, open them, and close their own. Nobody else sees their drafts.
- An admin can also close anyone's ballot. Only an admin invites people, disables them or gives roles, so a lead can't choose their voters.

The roll
- A ballot's roll is everyone who is a member or is invited when it opens, except those who are disabled. They can vote in it, and nobody else can.
- The roll never changes. Someone who is disabled later stays on it, and their ranking counts.
- It shows the names as they were at opening, alphabetically, marks those who were only invited, and has no addresses.

The ballot
- A ballot has one sheet for both sizes, or else a Text sheet and a Display sheet. Those share the roll and the deadline, and close together.
- Exactly one version appears twice, and it's the same one on each sheet. The server picks it at random, each as likely as any other.
- No two other figures on a sheet are alike. So a draft by size doesn't open if two of its versions differ only in spacing, and none of its test words has two or more letters.
- Once a ballot is open, its question, sheets, versions, twins and deadline never change, and it's never deleted.
- Each member has their own shuffle of each sheet, which shows every proof once, and is the same whenever they return. One sheet's says nothing about the other's.
- A member has at most one ranking on each of a ballot's sheets, and none on any other. It places every figure once, and only they can cast or change it. Doing so leaves their other sheet as it was.
- Nobody votes after closing, or once the deadline has passed.
- A closed ballot never reopens, and its result never changes, even if a later release judges leads differently.

Secrets, which hold for each sheet
- Until closing, nobody is shown an open ballot's labels, slider values, twins or tallies. That includes its lead and the admins.
- Until closing, nothing but the drawings tells anyone which text figure is which display figure.
- Nobody is ever shown another member's ranking, or whether they voted.
- Everyone sees how many have voted on each sheet, but nobody is shown a number that combines the two sheets' voters.
- Fewer than four rankings are never counted. Nothing that depends on them is shown, except to each member their own.
- A result never states how many voters preferred one version to another.
- The totals can still give choices away, and the page says so wherever it promises a voter secrecy: in "Your ballot", before and after casting, and beside their own twins in a result. Those words never depend on how anyone voted.

The count, which is made for each sheet by itself
- A ranking at one size never affects the result at the other.
- A result counts every saved ranking once, and each place in it counts for the drawing that its member saw on that sheet.
- Appearing twice gives a version no advantage: the standings are what they would be if the duplicate had never been shown.
- The version with the best average place comes first.
- A lead that's smaller than the twins' gap is called too close to see, and so is a tie for first. One that equals the gap isn't.
- Otherwise first place wins only if it beats guessing against every rival. If it doesn't, the verdict is "Could be luck". Its margin is the number of voters who put it above that rival, less the number who put it below, with the duplicate struck out. That has to be positive, and its square at least three times the number of voters.

Reminders
- Only someone who may close a ballot can send a reminder of it, or see anything about its reminders. It has to be open, and have a roll.
- A reminder is one email to each person on the roll who has a sheet to cast, even if they're only invited, unless they're disabled or their invitation was deleted. Nobody is reminded of a sheet that they had cast before the button was pressed, and the sender isn't told who gets an email, or how many do.
- A ballot never has two reminders less than 24 hours apart, whoever sends them.
- A reminder changes no ranking, roll, deadline or result.
- Each sheet has its own number still to vote. That's everyone on the roll who hasn't cast it, except those whose invitation was deleted. Someone who is disabled still counts, or else an admin could disable a member, watch the number, and learn whether they had voted.

Older ballots
- A ballot keeps the figures and the rules that it opened with. One from before there were sheets has one ranking for both sizes, as does a draft from then. One from before there were rolls has no roll, so any member can vote in it, three rankings are counted, and a win needn't beat guessing.

## Other rules
Drafts
- Each version has its own label and its own settings. Labels that differ only in case or extra spaces are the same, and "Add a version" suggests one that no version on the bench has.
- The sliders change only the letter on trial.
- Each test word contains the letter on trial, and up to ten letters, all of which the page can draw.
- The bench names any versions that Display couldn't tell apart, and says to add a longer word. A draft that has such a problem can still be saved.
- A deadline is optional, and has to be within the next year. A ballot can be closed before it.
- Before opening, the lead sees the roll, with a warning if it has fewer than four. They may still open.
- Any lead can copy a closed ballot into a new draft of their own, which keeps its versions' order, and its choice of one ranking or two.

Voting
- A ranking can't be withdrawn. A member may cast just one of two sheets, and the page and the list of ballots tell them which still need their vote.
- Text shows its figures, T1, T2…, only as paragraphs at 18, 12 and 9 pt, and its samples in "Your ballot" are at 12 pt. Display shows its figures, D1, D2…, only as the large word, and has no samples. The page says that T1 needn't be D1.
- Each sheet has its own "White on black", and keeps that and its chosen word while the other is shown.
- Figures print in the colors that they have on the screen, even if the browser leaves out backgrounds.
- After "Cast ballot", the keyboard's focus stays within "Your ballot", and not on a control that clears the ranking.
- An uncast ranking survives switching sheets and a reload of its tab, and unsaved work on a draft stays in that browser. Signing out erases both.
- A member who isn't on the roll sees every sheet's figures, and is told why they can't vote, and that a deleted invitation loses its place.
- Whoever closes a ballot is first warned of each sheet that has too few voters.

Results
- The standings mark each rival that's too close to see, and each other one against which first place doesn't beat guessing. In a tie for first, rivals are measured against the tied version that's earliest in the draft, even where that decides which are listed as not beaten.
- A result says how many voters had to prefer first place to each rival. It speaks of a "winner" only if it has one.
- The list of ballots has the same verdict or headline as the result. With two sheets, that's "A wins at both sizes" if one version wins both, and "No result" if neither was counted. Otherwise it gives both verdicts, as in "Text: Could be luck · Display: B wins".
- If both sheets were counted, the result lists the versions that are "Not beaten at either size", in the draft's order, or says "No version holds up at both sizes". A version is beaten at a size unless it's first there, or is marked.
- Each member sees their own figures on every sheet with their labels. On each that they cast, they also see their places, and how far apart they put the twins.

Reminders
- An email's subject is "Ballot No. 3 needs your vote". It gives the question, a link, any deadline in UTC, and in a ballot by size, the sheets that its reader has to cast.
- Each email is written as it goes out. So one that a mail outage has held up leaves out what was cast since, and is dropped if the ballot has closed or a newer reminder has been sent. It's tried for three days.
- Once a reminder has been sent, the ballot's page says when the last was, and how many are still to vote. When nobody is, "Send a reminder" is gone, and a reminder is refused.
- A reminder that's too soon is refused with the time from which it's allowed, in UTC. One that's refused, as when the site can't send email, doesn't start the 24 hours.

People
- Deleting an invitation costs its owner their vote in the open ballots whose roll they're on, even if they're invited again, though their name stays listed. Inviting them again without deleting keeps their place. So "Delete" asks first, naming the person and any such ballots, and says both of those things. If the admin declines, or another such ballot opens while the question is up, nothing is deleted.
- Everyone can change their own name.
- A person's name or a version's label stays in its own place on the screen, and moves nothing around it, whichever way it runs.
