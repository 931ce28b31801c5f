# Account for Every Box

A hospital storeroom's recall portal. The storekeeper opens a recall, and enters how many units went to each ward. Each ward sees its own number to account for, and reports units as used, set aside or passed to another ward, which has to acknowledge them. The storekeeper confirms returns, sees where the unexplained units were last known to be, and can download the counts.

    ADMIN_EMAIL=you@example.com ADMIN_PASSWORD=… stet run --watch

Open http://127.0.0.1:8081 and sign in. Add the wards, invite people to them, and open a recall. With no mail settings, each mail is printed instead. This needs Node 22.15 or later.

Anyone can create an account, and sees nothing until a storekeeper puts them on a ward. To allow invitations only, edit share/joining.stet. Admins give roles, and can demote or disable each other. NOTES.md has the rules, and what the brief left open.

## What's proved
`stet prove` shows that no mutation can break these rules. Each is also checked before any change is saved. The proofs take Stet's store and sign-in on trust.

- In each recall, the units that are used, set aside, returned or outstanding add up to those issued.
- What a ward has passed on or received is exactly what receivers have acknowledged, and what it has on offer is exactly its waiting transfers.
- Only someone on the sending ward makes or withdraws a transfer, and only someone on the receiving ward answers it. After that it doesn't change.
- Only someone on a ward says that its units are used or set aside. Only a storekeeper changes what was issued or returned, a recall, a ward, or who is on it.
- A change to a ward's counts adds a line to its history, in the name of whoever made it, and no line is edited or removed.
- A closed recall's counts and transfers don't change, and no recall is removed.

Two more are proved of single functions:
- A ward's tally never has a negative outstanding number, and allows a report or a transfer exactly when enough units are left that aren't on offer.
- The functions that open private rows give a ward only its own counts and history, and the transfers that it took part in. The compiler checks that nothing else opens them, apart from the rules and `ledger.post`, which returns nothing.

## What's only tested
- That a mutation saves the number that was asked for, and that its line in the history says so. Generated runs compare everyone's figures with a model that follows each box.
- That no reply or refusal gives away another ward's counts or transfers. Ids are made from a counter, so a ward could tell that others have been active.
- Screens that are out of date, people acting at once, lost replies, crashes and restarts.
- Everything on the page, including the trail of unexplained units and the spreadsheet, and the mail and the accounts.

Run the tests with `stet test`, and add `--scripts` to open the built server in Chromium.

## Finding your way
- src/tally.stet is the arithmetic, and src/ledger.stet is the only code that writes it.
- src/state.stet has the tables and their rules, and src/access.stet says who may see what.
- src/routes.stet lists the files that the page calls. The page starts in site/src/app.stet.
- After changing a saved type, run `stet accept`. `stet release` writes a release to out/.

Every table is Stet's data table, and the dialogs, toasts, icons and relative times are Stet's too. Wards are picked from a plain select and not the combobox, since the list is short and a phone's own picker suits it. The three kinds of report are radio buttons and not tabs, so that none is chosen by default.

## Putting it online
Stet's pages are experimental, and `stet doc KNOWN.pages` lists their known bugs.

For a hosting service, run `stet release --verify --target x86_64-linux-gnu` and then `stet deploy docker`, which adds a Dockerfile and out/backup. Ship everything in out/, and give it these settings. `stet doc DEPLOY BACKUPS` has the rest.
- HOST=0.0.0.0 serves other machines, and PORT is 8080 by default. HOSTS lists the names that people call it by, separated by commas, such as notes.example.com or a router's nas.lan or nas.fritz.box. The server refuses any other, apart from an address or a local name such as localhost.
- STET_BEHIND_PROXY=https says that a proxy in front of it handles TLS. With no proxy, as on a local network, set it to `none`. Passwords and cookies then travel unencrypted.
- DATA is the folder that it saves in, which has to be on a disk that lasts. After the first start, set DATA_THERE=1, so that it won't start empty if that disk is missing. Back it up with `out/backup --from FOLDER --to NEW_FOLDER`, and never with cp.
- ADMIN_EMAIL and ADMIN_PASSWORD add an admin. Use an address that's yours, since its mail can reset the password. If no admin can sign in, a new address adds another.
- SMTP is the mail relay's HOST:PORT, and SMTP_LOGIN is user:password@HOST if it needs a login. MAIL_FROM is the sender's address, and SITE_URL is where a mail's links lead.
