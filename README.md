# Blind Proof Ballot

A secret ballot for a type foundry. A lead designer makes two to six versions of a letter, with sliders for overshoot, width and spacing. Members rank the unlabeled proofs, each in their own shuffle, and one version secretly appears twice.

At closing, the duplicate is struck out of every ranking, and the best average place comes first. The *twins' gap* is how many figures people put between the two identical ones, on average. A smaller lead than that is called too close to see. A bigger one could still be luck, so first place only wins if enough voters preferred it to each rival, such as 5 of 5, 6 of 7 or 9 of 12.

Members give one ranking for both sizes, unless the lead chooses a ranking for each. The ballot then has two *sheets*, Text and Display, which are shuffled, cast and counted apart. Its result gives both verdicts, and the versions that weren't beaten at either size.

Only those on a ballot's *roll* can vote in it. That's fixed at opening, and every member can read it. Once in 24 hours, whoever may close a ballot can email a reminder to those who haven't voted, without learning who they are. NOTES.md has all the rules.

## Starting it

    ADMIN_EMAIL=you@example.com ADMIN_PASSWORD='a long password' stet run --watch

That needs Node 22.15 or later. Sign in at http://127.0.0.1:8081, and invite the others under People. `stet run` prints their links in the terminal, and so does a built server that has SMTP=log. An admin can also do all that a lead can, and can demote or disable any other admin. Invite them before you open a ballot. A result needs four voters on its sheet.

## What's proved
The proofs are about the server, and about calls that return or are refused. They don't rule out a panic, and they trust Stet's store, sign-in and random numbers. What's said of rankings, figures and counts holds for each sheet, and a ballot with one ranking has one sheet. A ballot's *seal* holds its secrets: the versions, which of them is the twin, and the seed that its shuffles come from. A *mark* is the "Too close to see" or "Could be luck" beside a version in the standings.

**For every change to the saved data** (src/state.stet). Each of these is also checked as the change is saved:
- Only its member can cast or change a ranking, and never after closing or the deadline.
- Every new ballot has a roll, and nobody outside a ballot's roll votes in it.
- Only its lead can change a draft, only a lead or an admin can open a ballot, and only an admin can set someone else's name.
- A reminder is only recorded for an open ballot with a roll, by its lead or an admin, and at least 24 hours after its last.
- Once a ballot is open, its question, sheets, deadline, roll, versions, twins and shuffling seed never change. It closes at most once, by its lead, an admin or its deadline, and its totals, verdict and marks never change.
- A ballot is opened with its seal, and has one more figure than it has versions. A saved ranking is for one of its ballot's sheets, and places every figure once.
- A result has the sealed versions, and a sheet's totals are those of all the rankings saved for it, each read through its own member's shuffle of that sheet. Its verdict and marks are what its ballot's rules make of those.

A release that changes the code behind the last two rules also checks them on the rows that are already saved. So one that would give a closed ballot different totals, a different verdict or different marks doesn't start. To change how ballots are judged, keep the old rules for those that are already open or closed, as `Ballot.rule` does. Until some ballot has been counted, only the examples in src/seal.tests stop a release from reshuffling an open one.

**From opening to closing** (src/opening.stet, rolls.stet, seal.stet, voting.stet, teller.stet, closing.stet and drafts.stet):
- The twin is one even draw among all the versions. It's sealed as it was drawn, with a fresh seed and the versions that the lead's page sent, and the draft is removed.
- A draft opens exactly when its lead sends it as it's saved, it has no problems, and any deadline is within the coming year. Finding its problems is only tested, as is that the deadline which is checked and saved is the one that the lead chose.
- A ballot's roll has every account that isn't disabled when it opens, with its name and whether it's only invited. Members are sent just those two things about each, in the saved order. That the order is alphabetical is only tested.
- A member's figures show each version once, and the twin once more. Drawing a version from its settings is only tested.
- A ranking is accepted exactly when the ballot is open and has that sheet, its member is on the roll (if there is one), it places every figure once, and it replaces the ranking that they last saw there.
- A ranking is saved as it was sent, and changes no other ranking. Each place in it counts for the version whose drawing its member put there.
- An admin can always close an open ballot, and so can its lead while they have that role. Doing so closes no other. A sheet has totals exactly when four or more have voted on it, or three in a ballot that has no roll. That the server wakes to close a ballot at its deadline is only tested.
- Another round's draft has the closed ballot's question, its choice of one ranking or two, and its versions.

**Deleting an invitation** (src/people.stet):
- The numbers that the admin's page is sent are exactly those of the open ballots that have the person on their roll.
- An invitation is only deleted if the request names every such ballot, and deleting it changes no ballot, roll or ranking. That the page asks first and shows those numbers is only tested, as is that the deletion then goes through.

**Reminders** (src/reminders.stet and reminder_mail.stet):
- A reminder is accepted exactly when its sender may close the ballot, the ballot is open and has a roll, someone is still to vote, and 24 hours have passed since any earlier reminder was accepted. The site's mail settings are checked first, and that check is only tested.
- A reminder changes no ranking, roll, deadline or result.
- Those who may close an open ballot with a roll, and nobody else, are told when its last reminder was accepted, and how many are still to vote on each sheet. That number is the roll, less deleted invitations, less those who have voted. Finding the deleted invitations is only tested, as is that none of them had voted.
- An email goes to one person, who isn't disabled and has a sheet to cast in an open ballot. It's written from exactly the sheets that they haven't cast. That this goes by the latest rankings and the right time is only tested, as are its wording and its link.
- Everyone on the roll who needs an email should get one, and nobody off the roll. That's only tested: the proofs would still hold if no email were ever sent.

**The count** (src/counting.stet, guessing.stet, ballot.stet and results.stet):
- The count that closing saves for one size is the same whoever ranked the other, and however they did (src/secrecy.stet).
- A version's place is one more than the number of rivals above it, so it's the same wherever the duplicate is ranked.
- The twins' gap is the number of figures between them. That's also how far their version would move if the other twin were counted.
- The standings that the page is sent list each version once, best first, with its own label, settings, total and saved mark. Ties share a place, and the verdict is the saved one.
- A rival is marked "Too close to see" exactly when it ties with first place, or is behind by less than the twins' gap. That's the verdict exactly when some rival is marked so.
- In a ballot that has a roll, any other rival is marked "Could be luck" exactly when first place doesn't *beat guessing* against it, which is when too few voters preferred first place (NOTES.md has the formula). First place wins exactly when no rival is marked, so at least four more voters put it above each rival than below. The number that's said to be needed is the fewest that would do.
- A ballot that has no roll is judged by the gap alone, including one that closed before verdicts were saved.
- If both sizes were counted, and only then, the page is sent the versions that weren't beaten at either, in the draft's order. A version is beaten exactly when first place is ahead of it by at least the twins' gap, and beats guessing against it. The page words the headline, so "wins at both sizes" is only tested.
- A member's unmasked figures have the right labels, and name the counted twin. The places and the gap that they're sent as their own are those of their saved ranking.

**Secrets** (src/secrecy.stet). This covers the answers and refusals of all eight queries about ballots, whoever asks: the list, a summary, the roll, how many are still to vote, the votes that a deletion would cost, the figures, one's own rankings and the result.
- None depends on what's in another member's saved ranking, or on which of the others have voted on a sheet. They tell only how many did on each, and the totals, verdicts and marks that closing saved.
- Apart from its own figures, none depends on what an open ballot has sealed. Nor does drafting another round.
- The figures are the same whatever the labels are, and whichever twin is the counted one.
- No text figure is sent at the same scale as a display figure, which would let their outlines be matched at a glance. That one sheet's shuffle says nothing about the other's is only tested.

Both queries about drafts send only the asker's own (src/drafts.stet). A suggested label differs from all those that it's given (share/plan.stet). That case and extra spaces don't count as a difference is only tested.

**The compiler also checks these** (src/main.stet):
- Only four functions can unlock a saved draft, seal or ranking. Who has voted isn't locked away like that, so a new query could tell it.
- Only closing, by hand or at a deadline, can count a ballot, and no other call can close one.
- Only the code that mails reminders can call the function that lists someone's uncast sheets.
- No query can call the code that gives a verdict, and `stet check` refuses an edit that would change how older results are upgraded.

## What's only tested
- **Checked at run time:** no two sealed versions have the same settings, and a result that's read has one total and one mark for each version.
- **By tests alone:**
  - The letters, including that different settings give different drawings, and all that the page shows.
  - That a draft only opens if its versions look different on every sheet, in at least one test word.
  - That proofs print in their own colors, and that a name which runs right to left moves nothing around it. Those are only tried in Chromium (test/printing.mjs and names.mjs).
  - That shuffles are even, and a member's two are independent, over some thousands of members, and that they're the same in every release.
  - All else about accounts and invitations, and the roll that a lead is shown before opening.
  - That data from before there were rolls, sheets or reminders still opens, and reads as it did (src/old_ballots.tests, one_ranking.tests and before_reminders.tests).
  - That no other route tells who voted or how. Nothing checks how long a reply takes.
  - Races, lost replies, restarts and mail outages.

Run it all with `stet prove --thorough` and `stet test --thorough --scripts`. A few tests need Chromium.

## What it can't prevent
- **Luck can still win sometimes.** If everyone ranks two versions at random, four voters get a winner one time in eight, and five one time in sixteen. More voters don't make that go away.
- **The roll exposes a made-up member, but can't prevent one.** An admin can invite any address under any name, and vote with it. With two of those, they can close after one real vote and work out that member's order. The names are there for everyone to see, so read the roll before you vote.
- **"Reminder sent" means that its emails are queued.** If the relay is down or refuses one, that's only in the server's log. An email can also come twice, if the server stops just as the relay takes it. Both copies have the same id, so many mailboxes show one. The 24 hours is between presses of the button, so an email that an outage has held up can arrive just before the next.

## What it can't hide
- **A drawing can be measured.** The browser gets bare outlines, at a different scale for each figure, so the twins' numbers don't match in a reply or in the markup. But a little arithmetic, or the inspector's ruler, finds the twins and the slider values. In a ballot on width or spacing, the twins' lines of text also end at the same letter. A lead may also know their own versions by sight. Until closing, nobody is told which twin is counted.
- **Someone who measures the drawings can still match the sheets up.** Nothing else tells which text figure is which display figure, but each sheet has the same outlines at other scales.
- **Unanimous totals show everyone's choice.** An average place of 1.00 says that every voter put that version first. With four to six voters, every win is like that.
- **One voter alone can sometimes work out all the others' rankings.** If six vote on two versions and only Cy prefers B, A's average of 1.17 tells Cy that the other five put A first. Likewise, a twins' gap of 0.00 shows that everyone put the twins side by side. The page warns voters that the totals can give their choices away.
- **Other totals say something too.** With two versions, they give the split of the vote. And if all the other voters pool their rankings, they can work out the last one's.
- **So does the turnout.** If it's the whole roll, everyone has voted on that sheet, and someone who watches it rise may guess who just did.
- **Someone who hasn't accepted their invitation can't have voted,** and an admin sees who they are under People.
- **The number still to vote shows how many invitations were deleted,** so a lead may guess which of the roll's invited names has lost their vote.
- **A reminder's emails show who hasn't voted,** to whoever can read the mail relay's log, or the bounces and automatic replies that reach MAIL_FROM. Use an address for that which no member reads.
- **Whoever runs the server** can read the rankings on its disk, and its log says who voted.

## The code
- share/ builds the letters, and says what a draft needs. The page and the server both use it.
- test/ has scripts that run the built server in Chromium.
- src/ is the server. Start with state.stet, access.stet and teller.stet.
- site/src/ is the page. It uses Stet's look, sortable list, data table, tabs, dialogs, menus, toasts, relative times and icons. It leaves out extra/zoomable, since a proof is to be judged at its set size. The sheets are tabs, but the row of test words isn't, since it only changes one word in each figure. A roll is a plain numbered list, since it has one column and one order.

## Putting it online
Stet's pages are experimental, and `stet doc KNOWN.pages` lists their known bugs.

For a hosting service, run `stet release --verify --target x86_64-linux-gnu` and then `stet deploy docker`, which adds a Dockerfile and out/backup. Ship everything in out/, and give it these settings. `stet doc DEPLOY BACKUPS` has the rest.
- HOST=0.0.0.0 serves other machines, and PORT is 8080 by default. HOSTS lists the names that people call it by, separated by commas, such as notes.example.com or a router's nas.lan or nas.fritz.box. The server refuses any other, apart from an address or a local name such as localhost.
- STET_BEHIND_PROXY=https says that a proxy in front of it handles TLS. With no proxy, as on a local network, set it to `none`. Passwords and cookies then travel unencrypted.
- DATA is the folder that it saves in, which has to be on a disk that lasts. After the first start, set DATA_THERE=1, so that it won't start empty if that disk is missing. Back it up with `out/backup --from FOLDER --to NEW_FOLDER`, and never with cp.
- ADMIN_EMAIL and ADMIN_PASSWORD add an admin. Use an address that's yours, since its mail can reset the password. If no admin can sign in, a new address adds another.
- SMTP is the mail relay's HOST:PORT, and SMTP_LOGIN is user:password@HOST if it needs a login. MAIL_FROM is the sender's address, and SITE_URL is where a mail's links lead.

Take a backup before you upgrade from a release that had no sheets or no reminders, since the earlier one won't start on the newer data. A page that was open before there were sheets has to be reloaded, and so does one whose "Delete" doesn't ask first.
