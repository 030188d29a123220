# Blind Proof Ballot

A secret ballot for a type foundry. A lead designer makes two to six versions of a letter, with sliders for overshoot, width and spacing. Members rank the unlabeled proofs, each in their own shuffle, and one version secretly appears twice.

At closing, the duplicate is struck out of every ranking, and the best average place wins. The *twins' gap* is how many figures people put between the two identical ones, on average. A smaller lead than that is called too close to see. NOTES.md has all the rules, and the open questions.

## Starting it

    ADMIN_EMAIL=you@example.com ADMIN_PASSWORD='a long password' stet run --watch

That needs Node 22.15 or later. Sign in at http://127.0.0.1:8081, and invite the others under People. `stet run` prints their links in the terminal, and so does a built server that has SMTP=log. An admin can also do all that a lead can, and can demote or disable any other admin. A result needs three voters.

## What's proved
For every mutation and job (src/state.stet):
- Only its member can cast or change a ranking, and never after closing or the deadline.
- Only its lead can change a draft, and only a lead or an admin can open a ballot.
- Once a ballot is open, its question, deadline, versions, twins and shuffling seed never change. It closes at most once, by its lead, an admin or its deadline, and its result never changes.

For the functions that decide (src/ballot.stet, seal.stet and counting.stet). Passing them the right rows, and showing their answers, is only tested:
- A ranking passes the check exactly when the ballot is open and it places every figure once.
- A member's shuffle has each version once, and one duplicate.
- Wherever the duplicate is ranked, each version is counted in the place that it would have had without it.
- No version has a better total than the winner. It's a clear win exactly when its lead is above zero, and at least the twins' gap. Measuring that gap is only tested.

For the queries that a ballot's screen makes about it (src/secrecy.stet):
- No answer depends on what's in another member's saved ranking. Only the totals that closing saves are shown.
- Apart from the figures, no answer depends on what's sealed. That the figures carry no labels is only tested.

The compiler also checks that only four functions can get a reader for a draft, a seal or a ranking (src/main.stet).

## What's only tested
- **Checked on every write:** a saved ranking is complete, no two versions have the same settings, and a result has the sealed versions and every voter, with no totals for fewer than three.
- **By tests alone:** the letters, all that the page shows, that shuffles and twins are drawn evenly, that no other route tells who voted or how, and races, lost replies and restarts.

Run it all with `stet prove --thorough` and `stet test --thorough --scripts`. A few tests need Chromium.

## What it can't hide
- **A drawing can be measured.** The browser gets bare outlines, at a different scale for each figure, but someone who does the arithmetic can find the twins. A lead may also know their own versions by sight. Until closing, nobody is told which twin is counted.
- **Totals say something.** If all the other voters pool their rankings, they can work out the last one's. So could an admin who invited made-up members.
- **Whoever runs the server** can read the rankings on its disk, and its log says who voted.

## The code
- share/ builds the letters, and says what a draft needs. The page and the server both use it.
- src/ is the server. Start with state.stet, access.stet and teller.stet.
- site/src/ is the page. It uses Stet's look, sortable list, data table, dialogs, menus, toasts and icons. It leaves out extra/zoomable, since a proof is to be judged at its set size, and widgets/tabs, since the row of test words only changes one word in each figure.

## Putting it online
Stet's pages are experimental, and `stet doc KNOWN.pages` lists their known bugs.

For a hosting service, run `stet release --verify --target x86_64-linux-gnu` and then `stet deploy docker`, which adds a Dockerfile and out/backup. Ship everything in out/, and give it these settings. `stet doc DEPLOY BACKUPS` has the rest.
- HOST=0.0.0.0 serves other machines, and PORT is 8080 by default. HOSTS lists the names that people call it by, separated by commas, such as notes.example.com or a router's nas.lan or nas.fritz.box. The server refuses any other, apart from an address or a local name such as localhost.
- STET_BEHIND_PROXY=https says that a proxy in front of it handles TLS. With no proxy, as on a local network, set it to `none`. Passwords and cookies then travel unencrypted.
- DATA is the folder that it saves in, which has to be on a disk that lasts. After the first start, set DATA_THERE=1, so that it won't start empty if that disk is missing. Back it up with `out/backup --from FOLDER --to NEW_FOLDER`, and never with cp.
- ADMIN_EMAIL and ADMIN_PASSWORD add an admin. Use an address that's yours, since its mail can reset the password. If no admin can sign in, a new address adds another.
- SMTP is the mail relay's HOST:PORT, and SMTP_LOGIN is user:password@HOST if it needs a login. MAIL_FROM is the sender's address, and SITE_URL is where a mail's links lead.
