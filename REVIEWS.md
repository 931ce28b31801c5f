# Reviews

## 2027-01-09, at a3a2c51
Two bugs, both on the page. I saw no lost count, no sum that didn't add up, and no ward shown another's data.

The cases start from the hospital in src/hospital.tests: Gloves, batch G-1, with Oak (Olga) issued 20, Ash (Adam) 12 and Elm (Erin) none.

### What I tried
- **On the built server:** a stranger, a storekeeper, another ward and forged figures saying "have none". Sixty races of two colleagues' presses against an issue or a find. 300 wards and 2,400 staff, with 3,000 reports and the largest issues. `kill -9` while mail was going out, and just after the reports. A relay that refuses mail.
- **In scenes and Chromium:** double presses, lost replies, and screens that were offline, hidden or left open. Odd numbers, dates and names, a ward added while a recall was being typed, the spreadsheet, 300 wards on the page, 390 pixels wide, and 900 random steps.

### Bugs
**1. "We've looked, and have none" can be saved for a batch that the nurse never looked for, with no warning.**
- *Input:* Erin opens the recall's page, reads G-1, and goes to search, leaving the page showing. Eve, also on Elm, presses the button on another device. The storekeeper corrects the batch to G-2. Erin comes back and presses the button once.
- *Right answer:* she's stopped with "this has changed since you opened it", as she is if Eve hasn't pressed. NOTES.md says that it isn't saved if the ward's figures have changed since the person saw them, "even if they've changed back", and that a report about one batch never comes to stand for another.
- *What it did:* saved it. The storeroom sees Elm under "Looked, and have none" for G-2. Erin's heading and history had changed while she was away, but nothing told her so.
- The same happens if Eve says it and then takes it back with "We missed a cupboard". Erin's first press puts Elm down as having none again. If Erin's tab was hidden meanwhile, that press is stopped.

**2. A transfer between two wards with right-to-left names is drawn backwards.**
- *Input:* add wards named ילדים and יולדות, and issue the first 9. It passes 4 to the second. Look at "Transfers" on the recall's page in Chromium.
- *Right answer:* the arrow points from the sender to the receiver, and "4 units" follows, as in "Oak → Elm: 2 units".
- *What it did:* from left to right, it draws 4, a colon, the receiver, →, the sender and "units". So the arrow points at the ward that gave the boxes away. The counts, the trail and the page's text are right, so only a picture shows it.

### For the owner to decide
I saw each of these. None breaks a rule in NOTES.md, but each could hurt someone.

1. **Should a find be matched while a transfer to its finder is waiting?** Erin finds 3 and chooses "We don't know". Olga passes those same 3 to Elm. The storekeeper asks Oak about the find, and Olga agrees. Erin's reminder about the find then disappears, and she acknowledges the transfer. Nobody is warned. Oak has passed on 6 and has 14 outstanding, with 17 on its shelf, and Elm has 3 outstanding that it never had. Matching the find as issued removes the reminder too.
2. **Should a recall's mail be dropped without telling the storeroom?** It's given up at once if the relay says "552 5.2.2 Mailbox full" or "550 Too many messages, try tomorrow", and after three days of an outage. With MAIL_FROM blank, an urgent recall opens as usual, and its mail isn't sent even once that's put right. Only the server's log says anything, and for MAIL_FROM it mentions only joining, invitations and passwords.
3. **Should "have none" outlast a different product?** Erin says it, and Gloves is changed to Syringes, still G-1. Elm is shown as having looked for syringes, and its history has no line about the change. Likewise, 20 gloves that Oak set aside become 20 syringes. The wards are mailed. This is NOTES.md's second open question.
4. **Should a ward that's "Yet to say" be asked?** Fir is added after the recall opens, and Fay, who has already joined, is put on it. She gets no mail, so the storekeeper waits for a ward that was never told to look.
5. **Should a ward that passed everything back be able to say it?** Elm acknowledges 2 by mistake, and passes them back. Its first screen asks it to check for borrowed units for as long as the recall is open, but it has no button, and is in neither group.
6. **Should "Add a ward" notice a corrected batch?** The storekeeper types 5 for Elm, the batch is corrected to G-2 while the dialog is open, and the 5 are saved against G-2 with no warning.

## 2027-01-09, at 1f50c7d
A second review of the same code, which looks where the first didn't. Three more bugs, all on the page, and each saves something wrong with no warning. I found none in the server. The first review's two bugs and six questions are still open.

The cases start from the same hospital, and Ona works on Oak with Olga. I saw each in Chromium, against the built server.

### What I tried
- **Leaving and coming back:** a half-typed form after Back, a reload, a link, a session that ended and a 50-second outage, while a colleague reported, the batch was corrected or the nurse was moved.
- **Devices:** a shared computer with two tabs, Back after signing out, ten tabs at once, plain HTTP on a local network, numbers typed in six browser languages, and the recall's dialogs at 320, 390 and 1,280 pixels wide.
- **Running it:** upgrades from three earlier releases with transfers, finds and mail waiting, a second server on the same data, ADMIN_EMAIL set to a nurse's address, and addresses that the relay keeps deferring among good ones.
- **Years of use:** 2,000 recalls over 60 wards, and one with 1,000 transfers. No query that I timed took a tenth of a second.
- **Not tried:** backups and the Dockerfile, since `stet deploy` doesn't run on the review's machine. `stet release` passed.

### Bugs
**1. A half-typed report that comes back after Back or a reload is saved, even if a colleague has reported the same boxes or the batch has been corrected.**
- *Input:* on the recall's page, Olga chooses "Set aside" and types 5. She clicks "Open recalls". Ona reports those same 5 as set aside. Olga presses Back, finds her form still filled in, and presses "Record" once.
- *Right answer:* she's stopped with "this has changed since you opened it", as she is if she stays on the page, or else her entry isn't put back. NOTES.md says that a count isn't saved if the figures have changed since the person saw them, "so two colleagues don't both report the same boxes".
- *What it did:* saved it. Oak has 10 set aside and 10 outstanding, when it really has 5 and 15, so five recalled boxes that are still on a shelf are no longer looked for. The figures beside the form were up to date, but nothing said that they had changed.
- If instead the storekeeper corrects the batch while she's away, the 5 that she counted of the old batch are saved against the new one. NOTES.md says that a report about one batch never comes to stand for another.
- Both also happen after a reload, after Back from another site, and by the link from the first screen, which only says "What you had typed here has been put back". A half-typed "Passed on" is doubled too.

**2. The same report is saved after signing in again, without leaving the page.**
- *Input:* Olga chooses "Set aside" and types 5. Her session ends, as it does when she changes her password on another device, and the sign-in form covers the page. Ona reports those same 5. Olga signs in, finds her form as she left it, and presses "Record" once.
- *Right answer:* she's stopped, as in bug 1. The page was hidden when the figures changed.
- *What it did:* saved it, and Oak has 10 set aside. If the batch is corrected instead, her 5 are saved against the new batch.

**3. A nurse who has been moved says "We've looked, and have none" for a ward that she never searched.**
- *Input:* add a ward, Fir. Erin opens the recall's page on a phone, 390 pixels wide, and goes to search Elm. The storekeeper moves her to Fir. She presses the button once.
- *Right answer:* she's stopped, or told that she's now on Fir, as she's told that the page has changed if she has half typed a report. The ticket wants the storekeeper to be able to tell a ward that has searched from one that hasn't.
- *What it did:* put Fir under "Looked, and have none", and left Elm under "Yet to say". Her page reads the same, word for word, before and after the move, and names no ward even once it's saved. She gets no mail about the move, since Fir has no work.
- It's also saved if her tab was hidden meanwhile, and at 1,280 pixels, where the ward's name is in small print in the header.

### For the owner to decide
I saw each of these. None breaks a rule in NOTES.md.

1. **Should new advice be mailed?** An urgent recall's advice is changed from "Keep using them until replacements come" to "Stop using them at once". Nobody is mailed, and no ward's history has a line. The storeroom's says only "Notice edited", so what the wards were first told is lost.
2. **Should a recall that named the wrong batch be marked as a mistake?** Once a ward has reported, the storekeeper is told to close it and open another. Wards then see the good batch under "These batches are still withdrawn", with its advice to stop using it. They aren't mailed and can't read the reason, so nothing tells Oak that the 5 it set aside are safe.
3. **Should a storekeeper be able to report under a nurse's name?** README.md names this gap. A storekeeper invites a second address of their own to Oak, names it "olga", and reports 15 as used. The trail says "olga reported", with no address, and only the history shows the difference. No admin is needed.
4. **Should inviting someone again keep their ward?** Fay is invited to Fir. The storekeeper sends her a new link, which means filling in the invitation again, and leaves "Their ward" at "None yet". She's taken off Fir, and so off its mail, with no warning in the dialog.
5. **Should Enter open a recall?** Pressing it after one ward's number, as in a spreadsheet, opens the recall at once. Each ward that was still to be filled in is mailed that it was issued none, and a recall can't be removed.
6. **Should the list of closed recalls show unmatched finds?** Elm finds 3, and the recall is closed before they're matched. Elm's row there is all zeros.
