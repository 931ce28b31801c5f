# Account for Every Box

This is a web app for a hospital's storeroom and its wards. When a batch of supplies is recalled, it tells each ward how many units it has to account for, including any that it borrowed.

The storekeeper opens a recall, and enters how many units went to each ward. Each ward reports its units as used, set aside or passed to another ward. The storekeeper confirms what comes back, and follows *the trail*, which shows where the rest were last known to be.

Either ward can record a loan. The lender records a *transfer*, which the borrower has to acknowledge. Or the borrower records a *find*, and the lender gets a *question* about it. A ward that has nothing down to it can say "We've looked, and have none", which is called a *nil report*.

## Try it
You need Stet, and Node 22.15 or later. Start the server in this folder:

    ADMIN_EMAIL=admin@example.com ADMIN_PASSWORD=change-this-password stet run

It saves its data in data/, and prints each mail instead of sending it. You'll play three people, so use "Sign out" to change from one to another.

1. Open http://127.0.0.1:8080, and sign in with that address and password. An admin is also a storekeeper.
2. Under "Wards", add Oak and Ash.
3. Under "People", invite Olga (olga@example.com) to Oak, and Adam (adam@example.com) to Ash.
4. Under "Open recalls", press "New recall". Enter Gloves, batch G-1, with 20 units for Oak and 12 for Ash, and open it. The page says **32 unexplained, of 32 units issued**.
5. Find the two invitations in the terminal. Each has a link that starts with `http://127.0.0.1:8080/reset#`. Open each one, choose a password such as change-this-password, and press "Sign in with it".
6. Sign in as Olga, and open Gloves. Record 15 as "Used", and then 5 as "Passed on" to Ash. She has **5 of 20 still to account for**, since Ash hasn't agreed yet.
7. Sign in as Adam, open Gloves, and press "Acknowledge". He now has **17 of 17 still to account for**, and Oak has nothing outstanding. Record all 17 as "Set aside".
8. Sign in as the admin, and open Gloves, which says **0 unexplained, of 32 units issued**. Press "Confirm return" in Ash's row, and confirm the 17. Then press "Close recall" and "Close it".

"Closed" now lists Gloves with **15 used, 0 set aside, 17 returned and 0 outstanding**.

Anyone can also create an account, and sees nothing until a storekeeper puts them on a ward. To allow invitations only, edit share/joining.stet. Admins give roles, and can demote or disable each other. NOTES.md has the rest of the rules.

## What's proved
`stet prove` proves the three rules of the brief, SPEC.md:
1. **Every issued unit is counted exactly once,** as used, set aside, returned or outstanding.
2. **Passed units stay with the sender until the receiver agrees.** Found units only move as their lender has agreed, too.
3. **A ward is shown only its own counts, and the loans that it took part in.** Its replies and refusals are the same whatever is in other wards' private records, or the storeroom's.

The first two are rules of the store, which no mutation can break, even one that's added later. So are these, which src/state.stet lists in full:
- Only a ward's own staff make its reports, transfers, finds, answers and nil reports, and only a storekeeper does the storeroom's work. An answer never changes, and no found unit is matched twice.
- Every change to a ward's counts is in its history, signed by its author. The history adds up to the counts, and is never edited.
- A batch doesn't change once a ward has reported on it, although the product's name can. A nil report only stands for an empty ward, and ends when the product or the batch changes.
- A closed recall's counts don't change, and no recall or ward is removed.

It also proves these:
- A report, a return, a correction, "Add a ward", a nil report and each step with a transfer or a find are accepted exactly when they're valid, and are saved as they were entered. Opening a recall issues each ward the number that was entered for it.
- Only enabled ward staff are put on a ward. Someone who is made a storekeeper, is disabled or has their invitation withdrawn leaves theirs. That's proved of the four mutations that can do it, and the compiler checks that no others can.
- The storeroom's list of empty wards has just those wards, each with its nil report.
- Given what the server sent, the trail lists each ward that has units outstanding or a question to answer, and flags exactly the units that a receiver didn't acknowledge, even if they've since been found.

### Where the proofs stop
- They take Stet's store and sign-in on trust, and are about calls that end without a panic. One that panics saves nothing.
- They rely on three things that are only tested: which names and batch numbers count as the same, that the page tells the server what the person really saw, and that the page draws what it's sent.
- They say nothing of rows that an earlier release saved. A new release tests on those rows that the counts agree with each other, with the loans and with the history, and that only empty wards have nil reports.
- The third rule is proved of the eight queries and ten mutations in src/privacy.stet, apart from two lines that fetch people's accounts. That leaves out signing in, passwords, any export that isn't added to that file, and the storeroom's exports, which Stet refuses to ward staff.
- The third rule is about what a ward is shown, and takes names and addresses as public. It's only tested that nothing private is copied into a ward's own records, that an asked ward isn't sent the find's id, and which addresses a ward is shown.
- The third rule doesn't cover mail, or how long a reply takes. A ward could also tell that others have been active, since an open page is told when anything changes, and ids are made in order.

## What's checked at run time
These aren't proved as rules of the store, but a change that breaks one isn't saved.
- Only a storekeeper sets someone else's name.
- A batch isn't given a second recall, nor a ward another's name.
- The address that the history shows is its account's, and whoever writes a line has one.
- Someone who is made a storekeeper leaves their ward, which backs up the proof above.

## What's only tested
`stet test` runs the tests, and `--scripts` also opens the built server in Chromium. They follow the example above, and cover these:
- Each person is shown all that's theirs. Generated days compare every reply, the trail, the two groups of empty wards and who is mailed with a model that follows each box.
- No route at all gives a ward another's data, including one that's added later. Scenes are played twice, changing only another ward's secret.
- A recall is opened, edited, closed and reopened only when it may be.
- An entry isn't saved unwarned after a change, whether its author comes back by Back, a link, a reload, a hidden or closed tab, a lost save or a new sign-in. "Add a ward" and the answer to a transfer don't go by the ward's figures, and so are left out.
- People acting at once, lost replies, crashes and restarts don't miscount.
- The longest texts fit on each screen, in Chromium at 390, 800 and 1,280 pixels wide.

The history's lines for a lender's answer, the trail's lines about finds and last reports, the warnings about wards that have no staff, the mail, the spreadsheet, the accounts and the rest of the page are only tested too.

## Known limits
**A loan can be counted twice,** since the portal can't tell whether a transfer and a find are the same boxes. NOTES.md has the checks that stop most of that, which leave three ways:
- The transfer is acknowledged first, and a find of the same boxes is then matched. The finder may have ignored its reminder, or recorded the find afterwards.
- The find is matched first, and a transfer of the same boxes is then recorded and acknowledged, with no reminder.
- One ward agrees to a find while another's transfer of the same boxes is waiting, and the finder then acknowledges that. The first can't be stopped, since it mustn't learn of that transfer.

**Some things aren't chased.**
- A short return leaves the missing units set aside, with nobody on the trail to chase for them.
- Nobody is reminded of a deadline, and a sender isn't mailed when its transfer is denied.
- New advice isn't mailed, and the old advice isn't kept. Nor is someone asked by mail to look if they're put on an empty ward after its recall has opened.
- Mail is dropped if it isn't set up, if the relay refuses it, or after three days of an outage. Only the server's log says so.

**Some records can mislead.**
- A reloaded page counts as read, even if a phone or an ended session reloaded it. So its first nil report is saved, although the ward, product or batch may have changed since the search began.
- An upgrade doesn't end a nil report that outlasted a new product name under an earlier release. The ward was mailed about the correction, and can take it back.
- A ward that has passed back all that it received can't say that it has none, and is in neither group of empty wards.
- A recall can be renamed to another product, and its counts carry over. One that named the wrong batch can only be closed, and wards then see that batch as still withdrawn.
- The list of closed recalls doesn't show unmatched finds.
- A storekeeper could put a second address of their own on a ward, under a nurse's name. The history shows that address, but the trail doesn't.
- A transfer between two wards with right-to-left names is drawn with its arrow pointing at the sender.

**Three forms give no warning.**
- "Add a ward" doesn't notice that the batch was corrected while it was open.
- Enter opens a new recall at once, even if some wards' numbers are still blank, and a recall can't be removed.
- Inviting someone again takes them off their ward, unless it's chosen again.

## Finding your way
- src/tally.stet is the arithmetic, and src/ledger.stet is the only code that writes it.
- src/rows.stet has the saved rows, and says what each is called on the page. src/state.stet has their tables and rules, and src/audit.stet adds up the history.
- src/transfers.stet, src/finds.stet, src/questions.stet and src/matching.stet are the steps with a loan.
- src/access.stet says who may see what, and src/privacy.stet proves that wards are kept apart.
- src/routes.stet lists the files that the page calls. The page starts in site/src/app.stet, and site/src/decisions.stet says what stops a press that's out of date.
- `stet run --watch` rebuilds as you edit, and serves on port 8081. After changing a saved type, run `stet accept`.

Every table is Stet's data table, and the dialogs, toasts, icons and relative times are Stet's too. Wards are picked from a plain select and not the combobox, since the list is short and a phone's own picker suits it. The kinds of report and of find are radio buttons and not tabs, so that none is chosen by default. The two groups of empty wards are plain lists, since they have no columns to sort.

## Putting it online
Stet's pages are experimental, and `stet doc KNOWN.pages` lists their known bugs.

For a hosting service, run `stet release --verify --target x86_64-linux-gnu` and then `stet deploy docker`, which adds a Dockerfile and out/backup. Ship everything in out/, and give it these settings. `stet doc DEPLOY BACKUPS` has the rest. Nobody has yet tried the Dockerfile or a backup of this app.
- HOST=0.0.0.0 serves other machines, and PORT is 8080 by default. HOSTS lists the names that people call it by, separated by commas, such as notes.example.com or a router's nas.lan or nas.fritz.box. The server refuses any other, apart from an address or a local name such as localhost.
- STET_BEHIND_PROXY=https says that a proxy in front of it handles TLS. With no proxy, as on a local network, set it to `none`. Passwords and cookies then travel unencrypted.
- DATA is the folder that it saves in, which has to be on a disk that lasts. After the first start, set DATA_THERE=1, so that it won't start empty if that disk is missing. Back it up with `out/backup --from FOLDER --to NEW_FOLDER`, and never with cp.
- ADMIN_EMAIL and ADMIN_PASSWORD add an admin. Use an address that's yours, since its mail can reset the password. If no admin can sign in, a new address adds another.
- SMTP is the mail relay's HOST:PORT, and SMTP_LOGIN is user:password@HOST if it needs a login. MAIL_FROM is the sender's address, and SITE_URL is where a mail's links lead.
