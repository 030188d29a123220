# Blind Proof Ballot

This is a secret ballot for a type foundry whose members can't agree on how a letter should look. A lead designer makes two to six versions of it, with sliders for overshoot, width and spacing, and members rank the unlabeled proofs. One version secretly appears twice. How far apart people rank those *twins* shows whether they could see the differences at all.

## Holding your first ballot
A result needs four voters, so in this example you play all four. You need Stet, and Node 22.15 or later.

1. Start the server in this folder, and then sign in at http://127.0.0.1:8080 with the same address and password.

       ADMIN_EMAIL=you@example.com ADMIN_PASSWORD='a long password' stet run

2. Under People, invite Ann, Bo and Cy, as ann@example.com and so on. Do that first, since only the members and invitees at a ballot's opening can vote in it. They are its *roll*.
3. Each invitation is printed in the terminal. Open its link in a private window, set a password, and sign in with it. You can reuse that window for the next person.
4. As the admin, go to Ballots and press "New ballot". The draft has three versions of an o, called Flat, House and Generous. Press "Save and open…", and then "Open the ballot".
5. As each of the four, open the ballot. It has four figures, which are shuffled differently for each person. Press "Rank 1st" under the tallest o, go on down to the shortest, and press "Cast ballot". The differences are slight, so zoom in.
6. As the admin, press "Close the ballot…", and then "Close it".

If all four put Generous, House and Flat in that order, with the twins side by side, the result reads "Generous wins". The average places are 1.00, 2.00 and 3.00, so its lead is 1.00, and the twins' gap is 0.00. To have that example played for you, run `stet test --scripts --only first_ballot`, which needs Chromium.

## Reading a result
One twin is struck out of every ranking, and the version with the best average place comes first. The *twins' gap* is how many figures people put between the twins, on average.
- "Too close to see" means that first place is tied, or leads by less than that gap.
- "Could be luck" means that it leads by enough, but too few voters preferred it to some rival. To *beat guessing* takes 5 of 5, 6 of 7 or 9 of 12.
- Otherwise first place wins.

A lead can also ask for a ranking at each size. The ballot then has two *sheets*, Text and Display, which are shuffled, cast and counted apart. A ballot can have a deadline, and its lead or an admin can email a reminder to those who haven't voted, without learning who they are. NOTES.md has the rules in full.

## What's proved
The proofs are about the server, and hold for each sheet. They don't rule out a panic, and they trust Stet's store, sign-in and random numbers. This list is for ballots that have a roll, since older ones have rules of their own.

- **Opening.** Only its lead can change or fetch a draft, and only a lead or an admin can open one. The twin is one even draw among the versions, and the roll has every account that isn't disabled. After that, the question, sheets, deadline, roll, versions and twins never change.
- **Voting.** A member's figures show each version once, and the twin once more. A ranking is accepted exactly when the ballot is open and has that sheet, its member is on the roll, it places every figure once, and it replaces the one that they last saw. It's saved as it was sent, and nobody else can change it.
- **Closing.** A ballot closes at most once, by its lead, an admin or its deadline, and its totals and verdict never change afterward. A sheet is counted exactly when four or more have voted on it.
- **The count.** Every saved ranking is counted, and each place goes to the version whose figure its member put there. Where the struck-out twin was ranked changes no version's place, and one size's rankings never affect the other's count.
- **The verdict.** It follows the rules above, so a winner was preferred to each rival by a margin of at least four voters. The page is sent that verdict, the standings in order, and the versions that weren't beaten at either size.
- **Secrets.** None of the eight queries about ballots depends on another member's ranking, or on which of the others have voted, beyond the turnout and the result that closing saved. Until closing, none depends on the labels, and only the figures depend on the versions and twins. Those don't tell which twin is counted.
- **Reminders.** Only a ballot's lead or an admin can send one, while it's open, and at least 24 hours after the last. It changes no ranking, roll, deadline or result. An email goes only to someone who isn't disabled and has a sheet to cast.
- **Deleting an invitation.** It's refused unless the request names every open ballot that has the person on its roll, and it changes no ballot, roll or ranking.

The compiler also checks that only four functions can unlock a draft, a ballot's secrets or a ranking, and that no query can close or judge a ballot. Who has voted isn't locked away like that, so a new query could tell it.

## What's only tested
- All that the page shows and asks is only tested, and so is drawing the letters. Printing, and names that run right to left, are only tried in Chromium.
- Tests alone show that shuffles are even, independent of each other and the same in every release, and that a draft only opens if its versions look different on every sheet.
- They also show that the lead's deadline is the one that's saved, and that the server wakes to close the ballot then.
- Only tests show that a reminder reaches everyone on the roll who needs it and nobody else, that it goes by the latest rankings, and what it says. The proofs would hold if no email were ever sent. Finding the deleted invitations, for the number still to vote, is only tested too.
- The same goes for the rest of accounts and invitations, the roll's order, data from earlier releases, races, lost replies, restarts and mail outages.
- That no two versions in a ballot have the same settings is checked as it opens.
- Only tests show that no other route tells who voted or how, and nothing checks how long a reply takes.

Run it all with `stet prove --thorough` and `stet test --thorough --scripts`.

## What it can't prevent
- **Luck can still win.** If everyone ranks two versions at random, four voters get a winner one time in eight, and five one time in sixteen. More voters don't make that go away.
- **The twins' gap measures only the version that was doubled.** So the draw can decide whether there's a winner, though it doesn't affect the average places.
- **One voter can block a win,** by finding the twins and ranking them first and last.
- **An admin can make up members,** and vote as them. With two, they can close after one real vote and work out that member's order. The names are on the roll, so read it before you vote.
- **An admin can disable voters until closing,** and the ballot shows no sign of it.
- **"Reminder sent" means that its emails are queued.** If the relay is down or refuses one, that's only in the server's log. An email can come twice if the server stops just as it's sent, and one that an outage has held up can arrive just before the next.
- **A reminder doesn't tell an invitee how to get in.** After a week they need inviting again.
- **Display starts on the first test word,** so a lone letter there hides spacing until a member picks another word.
- **A printed figure can be split across two pages.**

## What it can't hide
- **A drawing can be measured.** Each figure is sent at its own scale, but a little arithmetic finds the twins and the slider values, and matches the two sheets up. In a ballot on width or spacing, the twins' lines also end at the same letter. A lead may know their own versions by sight.
- **The totals can give choices away,** as the page warns. An average place of 1.00 says that everyone put that version first, and with four to six voters every win is like that. A gap of 0.00 says that everyone put the twins side by side. With two versions the totals give the split, so a lone dissenter learns how everyone else voted. And if all the other voters pool their rankings, they can work out the last one's.
- **The turnout says something too.** If it's the whole roll, everyone has voted, and someone who watches it rise may guess who just did.
- **Someone who hasn't accepted their invitation can't have voted,** and an admin sees who they are. The number still to vote also shows how many invitations were deleted, so a lead may guess whose.
- **A reminder's emails show who hasn't voted,** to whoever can read the relay's log, or the bounces and automatic replies that reach MAIL_FROM. Use an address for that which no member reads.
- **Whoever runs the server** can read the rankings on its disk, and its log says who voted.

## The code
- src/ is the server and its tests. Start with state.stet, access.stet and teller.stet. A count is made in counting.stet, and gets its verdict in judging.stet. The tests share the helpers in src/helpers/.
- share/ builds the letters, and says what a draft needs.
- site/src/ is the page. It uses Stet's own parts, but leaves out extra/zoomable, since a proof is to be judged at its set size. The test words aren't tabs, since they only change one word in each figure, and a roll isn't a data table, since it has one column and one order.
- test/ has scripts that run the built server in Chromium.

## Putting it online
Stet's pages are experimental, and `stet doc KNOWN.pages` lists their known bugs.

For a hosting service, run `stet release --verify --target x86_64-linux-gnu` and then `stet deploy docker`, which adds a Dockerfile and out/backup. Ship everything in out/, and give it these settings. `stet doc DEPLOY BACKUPS` has the rest.
- HOST=0.0.0.0 serves other machines, and PORT is 8080 by default. HOSTS lists the names that people call it by, separated by commas, such as ballots.example.com or a router's nas.lan or nas.fritz.box. The server refuses any other, apart from an address or a local name such as localhost.
- STET_BEHIND_PROXY=https says that a proxy in front of it handles TLS. With no proxy, as on a local network, set it to `none`. Passwords and cookies then travel unencrypted.
- DATA is the folder that it saves in, which has to be on a disk that lasts. After the first start, set DATA_THERE=1, so that it won't start empty if that disk is missing. Back it up with `out/backup --from FOLDER --to NEW_FOLDER`, and never with cp.
- ADMIN_EMAIL and ADMIN_PASSWORD add an admin. Use an address that's yours, since its mail can reset the password. If no admin can sign in, a new address adds another. Any admin can demote or disable any other.
- SMTP is the mail relay's HOST:PORT, or `log` to print each mail, and SMTP_LOGIN is user:password@HOST if it needs a login. MAIL_FROM is the sender's address, and SITE_URL is where a mail's links lead.

Take a backup before you upgrade from a release that had no sheets or no reminders, since the earlier one won't start on the newer data. A page that was open before there were sheets has to be reloaded, and so does one whose "Delete" doesn't ask first.
