# Reviews

## 2027-01-08, at 410541d
One small bug. Nothing was found that loses a vote, miscounts one, or shows anyone another member's ranking.

### Bugs
**1. A Display sheet can show the same picture in every figure.**
- **Input:** a lead presses "New ballot", chooses "A ranking for each size", and makes `o` the only test word. They give the three versions an overshoot of 10, and spacings of −30, 0 and +30. They open the ballot, and go to Display.
- **Right answer:** only the twins are alike, or else the draft doesn't open. NOTES.md says that "no two other figures on a sheet are alike", and the bench refuses other versions that can't differ.
- **What it did:** the bench listed no problem, and the ballot opened. In Chromium, D1 to D4 each showed the same o, at the same size and place to a tenth of a pixel, under "Two of them are identical". Members can only guess on that sheet, and an open ballot can't be changed.

### For the owner to decide
These were all seen. Each follows from a rule or a gap that README.md or NOTES.md gives, and could hurt someone.
1. **One member who measures the twins can block a win.** With six versions, three voters ranked them A to F, with the twins side by side. A fourth found the twins from the outlines, and put them first and last, with the rest in that same order. All 12 such ballots were "Too close to see", including the 8 in which all four preferred A to every rival: its lead was 1.00, and the gap 1.25. Nobody can tell who did it.
2. **The page says "Reminder sent" when no email has gone out.** With nothing listening at the relay's address, the reminder was accepted, which starts the 24 hours. After an outage of 74 hours none was ever sent, and it still stood as sent. A lead may then close the ballot, thinking that everyone was asked.
3. **Two reminders can arrive minutes apart.** The relay was down for 23 hours 40 minutes after one press, and the next press came at 24 hours. All five members got both emails within about 20 minutes. The 24 hours is between presses.
4. **A reminder is a dead end once an invitation has expired.** Di was reminded eight days after being invited. The link leads to the sign-in form, and "Forgot your password?" sent her nothing. The email doesn't say to ask for a new invitation, and People still just says "invited".
5. **An admin can tell that an invitee hasn't voted,** since People marks them "invited" until they accept. NOTES.md says that nobody is shown whether another member voted. README.md didn't list this, and now does.

### What was tried
- **The count,** on the built server: 200 random ballots, with two to six versions, one sheet or two, and three to eight voters. All 253 counted sheets matched a separate count of the drawings that were ranked, in their totals, gaps, marks and verdicts. So did the versions that weren't beaten.
- **Callers:** a visitor, members, ten reminders at once, two admins demoting each other at once, broken rankings, and extreme ballot numbers and deadlines.
- **Mail,** through a local relay: odd addresses, missing and wrong settings, deferred and refused addresses among good ones, and a kill with mail queued. Long outages and the expired invitation were tried in scenes.
- **The page,** in Chromium: two unsaved drafts, a save or a cast from another device, a half-typed deadline and one in a clock change, dragging while someone else votes, a reload during a cast, a server that's down, a session that ends, signing out with other tabs open and then Back, odd labels, a phone, and the sliders' extremes. The twins were compared pixel by pixel, and differ only in their smoothing and by a pixel in where a line sits.
- **Not tried:** other browsers, a relay with TLS, damaged data files, and upgrades from older data.
