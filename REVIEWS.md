# Reviews

## 2027-01-08, at 410541d
One small bug. Nothing was found that loses a vote, miscounts one, or shows anyone another member's ranking.

### Bugs
**1. A Display sheet can show the same picture in every figure.**
- **Input:** a lead presses "New ballot", chooses "A ranking for each size", and makes `o` the only test word. They give the three versions an overshoot of 10, and spacings of −30, 0 and +30. They open the ballot, and go to Display.
- **Right answer:** only the twins are alike, or else the draft doesn't open. NOTES.md says that "no two other figures on a sheet are alike", and the bench refuses other versions that can't differ.
- **What it did:** the bench listed no problem, and the ballot opened. In Chromium, D1 to D4 each showed the same o, at the same size and place to a tenth of a pixel, under "Two of them are identical". Members can only guess on that sheet, and an open ballot can't be changed.

### For the owner to decide
These were all seen. Each follows from a rule or a gap that README.md or NOTES.md gives, and could hurt someone.
1. **One member who measures the twins can block a win.** With six versions, three voters ranked them A to F, with the twins side by side. A fourth found the twins from the outlines, and put them first and last, with the rest in that same order. All 12 such ballots were "Too close to see", including the 8 in which all four preferred A to every rival: its lead was 1.00, and the gap 1.25. Nobody can tell who did it.
2. **The page says "Reminder sent" when no email has gone out.** With nothing listening at the relay's address, the reminder was accepted, which starts the 24 hours. After an outage of 74 hours none was ever sent, and it still stood as sent. A lead may then close the ballot, thinking that everyone was asked.
3. **Two reminders can arrive minutes apart.** The relay was down for 23 hours 40 minutes after one press, and the next press came at 24 hours. All five members got both emails within about 20 minutes. The 24 hours is between presses.
4. **A reminder is a dead end once an invitation has expired.** Di was reminded eight days after being invited. The link leads to the sign-in form, and "Forgot your password?" sent her nothing. The email doesn't say to ask for a new invitation, and People still just says "invited".
5. **An admin can tell that an invitee hasn't voted,** since People marks them "invited" until they accept. NOTES.md says that nobody is shown whether another member voted. README.md didn't list this, and now does.

### What was tried
- **The count,** on the built server: 200 random ballots, with two to six versions, one sheet or two, and three to eight voters. All 253 counted sheets matched a separate count of the drawings that were ranked, in their totals, gaps, marks and verdicts. So did the versions that weren't beaten.
- **Callers:** a visitor, members, ten reminders at once, two admins demoting each other at once, broken rankings, and extreme ballot numbers and deadlines.
- **Mail,** through a local relay: odd addresses, missing and wrong settings, deferred and refused addresses among good ones, and a kill with mail queued. Long outages and the expired invitation were tried in scenes.
- **The page,** in Chromium: two unsaved drafts, a save or a cast from another device, a half-typed deadline and one in a clock change, dragging while someone else votes, a reload during a cast, a server that's down, a session that ends, signing out with other tabs open and then Back, odd labels, a phone, and the sliders' extremes. The twins were compared pixel by pixel, and differ only in their smoothing and by a pixel in where a line sits.
- **Not tried:** other browsers, a relay with TLS, damaged data files, and upgrades from older data.

## 2027-01-08, a second review, at 2edc44b
This looked where the one above didn't. The code is the same, so that one's findings stand. There are two more small bugs, both in what the page shows. Nothing was found that loses a vote or miscounts one.

### Bugs
**1. A lead whose name is written right to left seems to have voted.**
- **Input:** a lead saves their name as `ليلى حداد`, and opens a ballot with one ranking. Four members vote, and one of them looks at the ballot, or at the list of ballots, in Chromium.
- **Right answer:** "Set by NAME · 4 voted". NOTES.md says that everyone sees how many have voted, and that nobody is shown whether another member did.
- **What it did:** the number and the name changed places on the screen. From left to right, the ballot read "Ballot No. 6 · Set by 4 · NAME voted", and the list "No. 6 · 4 · NAME voted". It takes a picture to see, since the page's text is in the right order.

**2. "White on black" proofs print blank.**
- **Input:** a member turns on "White on black" in an open ballot, and prints the page from Chromium with its usual settings, which leave out backgrounds.
- **Right answer:** letters that can be seen, in either color. The spec doesn't mention printing, but proofs are often judged on paper.
- **What it did:** in the PDF, each figure had its frame, its number and its point sizes, but its letters were off-white on white.

### For the owner to decide
These were all seen. Each follows from a rule or a gap that README.md or NOTES.md gives, and could hurt someone.
1. **A version can be likelier to win when it's the one that appears twice.** In 600 ballots with six versions, all eight voters put A first and B second, and guessed among C to F, which were nearly alike. A won all 92 in which it was the twin, and all 103 in which B was. It won only 229 of the other 405, and the rest were "Too close to see". The twin gets no advantage in the standings, but the gap only measures how hard its own version was to place. The spec asks both for that gap and for no advantage.
2. **One voter can work out everyone else's ranking, with no help.** All six on a roll voted on two versions, and only Cy preferred B. A's average of 1.17 told Cy that each of the other five had put A first. README.md speaks only of unanimous totals, the split, and voters who pool their rankings, and the slip gives voters no warning. Likewise, a twins' gap of 0.00 says that every voter put the twins side by side, while the same page tells each of them "Only you can see this".
3. **An admin can shut voters out, and the ballot shows no sign of it.** An admin opened a ballot with a roll of six, disabled two of them, closed it after four votes, and enabled them again. It had a winner, and its roll read just as before, so to the others those two simply hadn't voted.
4. **One click on "Delete" costs an invitee their vote in every open ballot.** It's beside "Disable", doesn't ask first, and doesn't mention ballots. Di was invited again and joined, and was told "you aren't on its roll", above a roll that listed "Di (invited)".

### What was tried
- **Upgrades,** from built servers of 3765a8f, 77e95e2, 4a6a84d and 88f9a3a, each directly and all in a chain, after clean stops and kills. In 240 ballots, open, closed and falling due meanwhile, no figure, ranking, total or verdict changed. Tabs left open from the last three kept their uncast rankings and unsaved drafts.
- **The data:** 64 copies with a file removed, emptied, cut short or with a bit flipped. Each was refused or read the same, except a journal that was cut short after a kill, which lost its end and said so in the log. Also a full disk, a linked folder, a missing one, two servers on one folder, and changed ADMIN settings.
- **Mail over TLS,** by STARTTLS and on port 465, with a login. Nothing went to a relay that had an untrusted certificate or no TLS.
- **Size and races:** 300 ballots by size with 56 voters and a roll of 206, which listed in 27 ms and restarted in 0.3 s. In 15 closings while 56 were casting, exactly the accepted votes were counted.
- **The page,** in Chromium: reordering by keyboard and by touch, another account's cookie under an open ballot, losing a role with People or the bench open, a draft that changes under its dialog, Back during a confirmation, a deadline passing mid-vote, no script, forced colors, and markup or control characters in names, questions and labels.
- **Not tried:** other browsers, and `stet deploy docker`, out/backup and the verifying in `stet release --verify`, whose tools aren't in this copy of Stet. The release itself passed.
