# Account for Every Box

A hospital storeroom's recall portal. The storekeeper opens a recall, and enters how many units went to each ward. Each ward sees its own number to account for, and reports units as used, set aside or passed to another ward, which has to acknowledge them. A ward that finds borrowed boxes records them, and their lender is asked to agree. An empty ward, with nothing issued, received or unmatched, can say that it has looked and has none. The storekeeper matches the finds that are left, confirms returns, sees where the unexplained units were last known to be and which empty wards have yet to say, and can download the counts.

    ADMIN_EMAIL=you@example.com ADMIN_PASSWORD=… stet run --watch

Open http://127.0.0.1:8081 and sign in. Add the wards, invite people to them, and open a recall. With no mail settings, each mail is printed instead. This needs Node 22.15 or later.

Anyone can create an account, and sees nothing until a storekeeper puts them on a ward. To allow invitations only, edit share/joining.stet. Admins give roles, and can demote or disable each other. NOTES.md has the rules, and what the brief left open.

## Known limits
**A loan can be counted twice,** since either ward can record it and the portal can't tell whether a transfer and a find are the same boxes. NOTES.md has the checks that stop most of that, which leave three ways:
- The transfer is acknowledged first, and a find of the same boxes is then matched. The finder may have ignored its reminder, or recorded the find afterwards.
- The find is matched first, and a transfer of the same boxes is then recorded and acknowledged, with no reminder.
- One ward agrees to a find while another's transfer of the same boxes is waiting, and the finder then acknowledges that. The first can't be stopped, since it mustn't learn of that transfer.

**Some things aren't chased.**
- A short return leaves the missing units set aside, with nobody on the trail to chase for them.
- Nobody is reminded of a deadline, and a sender isn't mailed when its transfer is denied.
- New advice isn't mailed, and the old advice isn't kept. Nor is someone asked by mail to look if they're put on an empty ward after its recall has opened.
- Mail is dropped if it isn't set up, if the relay refuses it, or after three days of an outage. Only the server's log says so.

**Some records can mislead.**
- A reloaded page counts as read, even if a phone or an ended session reloaded it. So its first "have none" is saved, although the ward, product or batch may have changed since the search began.
- An upgrade doesn't end a "have none" that outlasted a new product name under an earlier release. The ward was mailed about the correction, and can take it back.
- A ward that has passed back all that it received can't say that it has none, and is in neither group of empty wards.
- A recall can be renamed to another product, and its counts carry over. One that named the wrong batch can only be closed, and wards then see that batch as still withdrawn.
- The list of closed recalls doesn't show unmatched finds.
- A storekeeper could put a second address of their own on a ward, under a nurse's name. The history shows that address, but the trail doesn't.
- A transfer between two wards with right-to-left names is drawn with its arrow pointing at the sender.

**Three forms give no warning.**
- "Add a ward" doesn't notice that the batch was corrected while it was open.
- Enter opens a new recall at once, even if some wards' numbers are still blank, and a recall can't be removed.
- Inviting someone again takes them off their ward, unless it's chosen again.

## What's proved
`stet prove` proves these, and takes Stet's store and sign-in on trust. The proofs are about calls that end without a panic. One that panics saves nothing.

Three things that several of these rules rely on are only tested:
- Which product names and batch numbers count as the same. Below, another spelling of a batch isn't a change of batch.
- That the page tells the server what the person really saw. The server is proved to refuse figures that are out of date, but an open page updates itself.
- That the page draws what it's sent.

**No mutation can break these rules,** including one that's added later. Each is also checked before any change is saved.
- In each recall, the units that are used, set aside, returned or outstanding add up to those issued.
- What a ward has passed on or received is exactly what receivers have acknowledged of transfers, and lenders have agreed to of finds. What it has on offer is exactly its waiting transfers.
- Each found unit is exactly one of unmatched, matched or withdrawn, and a ward's unmatched figure is what's left of its finds. A find's waiting questions are for just its unmatched units.
- A ward's lines of history add up to each of its counts.
- A ward is only down as having none while every one of its figures is zero.
- A change to a ward's counts adds a line to its history, signed by the account that made it, and no line is edited or removed. Each step with a find adds one to the finder's.
- A recall's batch doesn't change once any ward has reported units as used or set aside, or recorded a transfer or a find. The product's name can, even to another product's.
- A change of a recall's product or batch adds a line to the history of each ward that has counts of it.
- Only someone on the sending ward makes or withdraws a transfer, and only someone on the receiving ward answers it. After that it doesn't change.
- Only someone on a ward records or withdraws its find. What was found doesn't change, and a unit that's matched or withdrawn stays so. Only a storekeeper matches one as issued.
- Only the finder or a storekeeper asks about a find, or ends a question unanswered. Only someone on the asked ward answers it. After either, it doesn't change.
- Only someone on a ward says that it has none, under their own name. Nobody else can end that while the ward stays empty and the product and batch stay the same. A change of either always ends it, but another spelling doesn't. Its start and its end each add a line to the ward's history.
- Only someone on a ward says that its units are used or set aside, in a report or a find. Only a storekeeper changes what was issued or returned, a recall, a ward, or who is on it.
- Only ward staff whose account is enabled are put on a ward.
- A closed recall's counts, transfers, finds and questions don't change, nor which wards are down as having none. No recall or ward is removed.

A new release also tests the first five of those rules on all the rows that it finds. The rest say nothing of rows that were saved before.

**Someone who is made a storekeeper, is disabled, or has their invitation withdrawn leaves their ward.** That's proved of the four mutations that can do it, and the compiler checks that no others can.

**A valid entry is accepted, any other is refused, and what's saved is what was entered.**
- That's proved of a report, a return, a correction, adding a ward to a recall, and passing, withdrawing or answering a transfer. The counts and the history get the number and the note that were entered.
- It's also proved of recording or withdrawing a find, asking about it, answering, and matching it as issued. An answer lowers the lender's outstanding number by just that many, and changes nobody else's. The wording and the notes of an answer's lines of history are only tested.
- A find is refused while its ward has a transfer to answer, and a transfer is refused while its sender is being asked about the receiver's find. A lender's agreement to any units is refused while its own transfer to the finder waits, and a match as issued while the finder has a transfer to answer. Only that recall's transfers count.
- Opening a recall issues each ward the number that was entered for it. When opening is refused is only tested.

**An empty ward can say that it has none, and take that back.** In an open recall, its staff can do either from up-to-date figures, except that they can't say it while they have a transfer to answer. Each adds one line to the history, and changes no count. The storeroom's list has just the wards that are empty, each with who said so and when if that still stands. Sending that list to the page and splitting it into the two groups are only tested, and so is that no mail is sent.

**A ward learns nothing of another's counts, history, transfers or finds, or whether it has said that it has none, from a reply or a refusal.** src/privacy.stet proves that a ward gets the same replies and refusals whatever is changed in other wards' records or the storeroom's, such as a reason for closing. That covers the eight queries that ward staff may call, including the very call that serves a recall's page, and their ten mutations about units. So a find is accepted or refused whatever its lender has left, a lender's answer whatever other wards have passed to the finder, and a ward that's asked about a find is shown only its own question. The compiler checks that private rows are only opened by src/access.stet, the rules, `ledger.post` and `ledger.post_answer`, and those two return nothing.
- It's about what a ward is shown, and not about what's written into its own records. That nothing private is copied into those, such as a lender's counts into the finder's history, is only tested.
- It leaves out signing in and passwords, the storeroom's exports, which Stet refuses to ward staff, and any export that isn't added to that file.
- The query that says which wards have staff is covered, apart from its two lines that fetch people's accounts.
- That an asked ward isn't sent the find's id, which would tie its questions together, is only tested.
- It takes names and addresses as public, so which addresses a ward is shown is only tested.
- It doesn't cover mail, or how long a reply takes. A ward could also tell that others have been active, since an open page is told when anything changes, and ids are made in order.

**The storeroom's trail lists each ward that has units outstanding or a question to answer,** with the most first. Under each of those wards, a transfer that it hasn't withdrawn is flagged for exactly the units that the receiver didn't acknowledge, even if they've since been found. A receiver is said to have got just the units that it acknowledged. That's proved of site/src/whereabouts.stet, given what the server sent. Its lines about finds, and who last reported, are only tested.

**A ward's tally** never has a negative outstanding number, and allows a report, a transfer or a lender's agreement exactly when enough units are left that aren't on offer.

## What's checked at run time
A change that breaks any of these isn't saved. None is proved as a rule of the store.
- Only a storekeeper sets someone else's name.
- A batch isn't given a second recall, nor a ward another's name.
- The copy of an address that the history shows is its account's, and whoever writes a line has one. A start makes the copies for accounts that an older release added.
- Someone who is made a storekeeper leaves their ward, which backs up the proof above.

## What's only tested
- That each person is shown all of their own figures, transfers, finds, questions and history, and the storeroom everyone's. Generated days compare those, and the trail and the two groups of empty wards on the page, with a model that follows each box. They have two recalls, every kind of entry, correction and step with a find, wards that say that they have none or take that back, edits of the notice, closing and reopening, a new ward, and staff who move.
- That no route at all gives a ward another's data, including one that's added later. Scenes are played twice, changing only what another ward was issued or reported, how a transfer between two others went, what a find was and what became of it, or whether a ward has said that it has none.
- When a recall may be opened, edited, closed or reopened, and the storeroom's lines that record that.
- That each line of history shows its author's address, and that a ward is shown no other address. The compiler checks that no code changes an account's address, or removes one other than by withdrawing an invitation.
- That the storeroom is warned of a ward exactly when nobody can sign in and report for it.
- Which names and batch numbers count as the same.
- Screens that are out of date, people acting at once, lost replies, crashes and restarts.
- That an entry that someone comes back to isn't saved unwarned after a change. Each form that changes a ward's counts or finds in an open recall is tried after Back, a link, a reload, a hidden or closed tab, a lost save and a new sign-in, apart from "Add a ward" and the answer to a transfer, which don't go by the ward's figures.
- That one press doesn't say "have none" for another ward, product or batch than the page first showed. A reload starts that afresh.
- That the longest texts fit on each screen, in Chromium at 390, 800 and 1,280 pixels wide.
- Who is mailed, which the generated days check after every step, and that a mail has no counts.
- The rest of the page, the spreadsheet and the accounts.

Run the tests with `stet test`, and add `--scripts` to open the built server in Chromium.

## Finding your way
- src/tally.stet is the arithmetic, and src/ledger.stet is the only code that writes it.
- src/finds.stet, src/questions.stet and src/matching.stet are the steps with a find, for the finder, the lender and the storeroom. src/findings.stet shows them.
- src/nil_reports.stet saves a *nil report*, which is a ward's word that it has looked and has none. src/empty_wards.stet shows them.
- src/state.stet has the tables and their rules, and src/audit.stet adds up the history.
- src/access.stet says who may see what, and src/privacy.stet proves that wards are kept apart.
- src/ward_mail.stet writes the wards' mail, and src/work.stet finds the wards that have work.
- src/routes.stet lists the files that the page calls. The page starts in site/src/app.stet.
- site/src/decisions.stet keeps track of what a person saw, for the server to compare.
- After changing a saved type, run `stet accept`. `stet release` writes a release to out/.

Every table is Stet's data table, and the dialogs, toasts, icons and relative times are Stet's too. Wards are picked from a plain select and not the combobox, since the list is short and a phone's own picker suits it. The three kinds of report are radio buttons and not tabs, so that none is chosen by default, and likewise the two kinds of find. The two groups of empty wards are plain lists and not tables, since they have no columns to sort.

## Putting it online
Stet's pages are experimental, and `stet doc KNOWN.pages` lists their known bugs.

For a hosting service, run `stet release --verify --target x86_64-linux-gnu` and then `stet deploy docker`, which adds a Dockerfile and out/backup. Ship everything in out/, and give it these settings. `stet doc DEPLOY BACKUPS` has the rest.
- HOST=0.0.0.0 serves other machines, and PORT is 8080 by default. HOSTS lists the names that people call it by, separated by commas, such as notes.example.com or a router's nas.lan or nas.fritz.box. The server refuses any other, apart from an address or a local name such as localhost.
- STET_BEHIND_PROXY=https says that a proxy in front of it handles TLS. With no proxy, as on a local network, set it to `none`. Passwords and cookies then travel unencrypted.
- DATA is the folder that it saves in, which has to be on a disk that lasts. After the first start, set DATA_THERE=1, so that it won't start empty if that disk is missing. Back it up with `out/backup --from FOLDER --to NEW_FOLDER`, and never with cp.
- ADMIN_EMAIL and ADMIN_PASSWORD add an admin. Use an address that's yours, since its mail can reset the password. If no admin can sign in, a new address adds another.
- SMTP is the mail relay's HOST:PORT, and SMTP_LOGIN is user:password@HOST if it needs a login. MAIL_FROM is the sender's address, and SITE_URL is where a mail's links lead.
