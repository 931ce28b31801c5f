# Reviews

## 2027-01-09, at a3a2c51
Two bugs, both on the page. I saw no lost count, no sum that didn't add up, and no ward shown another's data.

The cases start from the hospital in src/hospital.tests: Gloves, batch G-1, with Oak (Olga) issued 20, Ash (Adam) 12 and Elm (Erin) none.

### What I tried
- **On the built server:** a stranger, a storekeeper, another ward and forged figures saying "have none". Sixty races of two colleagues' presses against an issue or a find. 300 wards and 2,400 staff, with 3,000 reports and the largest issues. `kill -9` while mail was going out, and just after the reports. A relay that refuses mail.
- **In scenes and Chromium:** double presses, lost replies, and screens that were offline, hidden or left open. Odd numbers, dates and names, a ward added while a recall was being typed, the spreadsheet, 300 wards on the page, 390 pixels wide, and 900 random steps.

### Bugs
**1. "We've looked, and have none" can be saved for a batch that the nurse never looked for, with no warning.**
- *Input:* Erin opens the recall's page, reads G-1, and goes to search, leaving the page showing. Eve, also on Elm, presses the button on another device. The storekeeper corrects the batch to G-2. Erin comes back and presses the button once.
- *Right answer:* she's stopped with "this has changed since you opened it", as she is if Eve hasn't pressed. NOTES.md says that it isn't saved if the ward's figures have changed since the person saw them, "even if they've changed back", and that a report about one batch never comes to stand for another.
- *What it did:* saved it. The storeroom sees Elm under "Looked, and have none" for G-2. Erin's heading and history had changed while she was away, but nothing told her so.
- The same happens if Eve says it and then takes it back with "We missed a cupboard". Erin's first press puts Elm down as having none again. If Erin's tab was hidden meanwhile, that press is stopped.

**2. A transfer between two wards with right-to-left names is drawn backwards.**
- *Input:* add wards named ילדים and יולדות, and issue the first 9. It passes 4 to the second. Look at "Transfers" on the recall's page in Chromium.
- *Right answer:* the arrow points from the sender to the receiver, and "4 units" follows, as in "Oak → Elm: 2 units".
- *What it did:* from left to right, it draws 4, a colon, the receiver, →, the sender and "units". So the arrow points at the ward that gave the boxes away. The counts, the trail and the page's text are right, so only a picture shows it.

### For the owner to decide
I saw each of these. None breaks a rule in NOTES.md, but each could hurt someone.

1. **Should a find be matched while a transfer to its finder is waiting?** Erin finds 3 and chooses "We don't know". Olga passes those same 3 to Elm. The storekeeper asks Oak about the find, and Olga agrees. Erin's reminder about the find then disappears, and she acknowledges the transfer. Nobody is warned. Oak has passed on 6 and has 14 outstanding, with 17 on its shelf, and Elm has 3 outstanding that it never had. Matching the find as issued removes the reminder too.
2. **Should a recall's mail be dropped without telling the storeroom?** It's given up at once if the relay says "552 5.2.2 Mailbox full" or "550 Too many messages, try tomorrow", and after three days of an outage. With MAIL_FROM blank, an urgent recall opens as usual, and its mail isn't sent even once that's put right. Only the server's log says anything, and for MAIL_FROM it mentions only joining, invitations and passwords.
3. **Should "have none" outlast a different product?** Erin says it, and Gloves is changed to Syringes, still G-1. Elm is shown as having looked for syringes, and its history has no line about the change. Likewise, 20 gloves that Oak set aside become 20 syringes. The wards are mailed. This is NOTES.md's second open question.
4. **Should a ward that's "Yet to say" be asked?** Fir is added after the recall opens, and Fay, who has already joined, is put on it. She gets no mail, so the storekeeper waits for a ward that was never told to look.
5. **Should a ward that passed everything back be able to say it?** Elm acknowledges 2 by mistake, and passes them back. Its first screen asks it to check for borrowed units for as long as the recall is open, but it has no button, and is in neither group.
6. **Should "Add a ward" notice a corrected batch?** The storekeeper types 5 for Elm, the batch is corrected to G-2 while the dialog is open, and the 5 are saved against G-2 with no warning.
