# Notes

## Rules that always hold
- Every issued unit is counted exactly once: as used, set aside, returned or outstanding. No ward accounts for more units than it has, and no count is below zero.
- Each found unit is exactly one of unmatched, matched or withdrawn, and none is matched twice. Until it's matched, it changes no count.
- No unit moves between wards unless both have agreed: by a transfer and its acknowledgement, or by a find and the lender's answer. Until then, a sender can't report passed units as anything else, or pass them again.
- Only the sender records or withdraws a transfer, and only the finder a find. Only the ward that's asked answers a transfer or a question. An answer never changes, and nor does a withdrawn transfer.
- Only a ward's own staff say what it has used or set aside, or that it has none, or take that back. A storekeeper never speaks for a ward, even one that has nobody on it.
- Only a storekeeper says what was issued or returned, runs a recall, or decides who is on which ward.
- A person is on one ward at most. A storekeeper is never on one, and nor is a disabled account.
- A ward sees only its own counts, history and nil report, and its own part in transfers and finds, on screen and by mail. Naming a lender tells it nothing of that ward's counts, and no refusal tells it of a transfer that it took no part in.
- A nil report stands only for an empty ward, whose issued, received and unmatched figures are all zero, and only for the ward, product and batch that were searched.
- Nobody's report is saved without warning if their ward, its figures or the batch have changed since they began it.
- What a ward reported about one batch never comes to stand for another batch.
- A ward's history has every change to its counts, each step with its finds and nil reports, and, if it has counts, each change of the recall's product or batch. Its lines add up to its counts, and are never edited. Each can be traced to one account by whoever may read it: two people may share a name, so it shows its author's mail address too.
- A closed recall's counts, transfers, finds and nil reports don't change. No recall or ward is ever removed.

| Who | Sees | Does |
|-|-|-|
| Someone who isn't on a ward yet | Their own account | Waits to be put on one |
| Ward staff | Every recall's notice, even if their ward was issued none, the list of wards, and their own ward's counts, history, transfers, finds and the questions put to it | Report, correct, pass on, withdraw, acknowledge, decline, record a find, answer a question, and make or take back a nil report, for their own ward |
| A storekeeper | Everything | Opens, edits, closes and reopens recalls, enters what was issued, confirms returns, asks wards about finds or matches them as issued, adds wards, and invites, places and disables ward staff |
| An admin | Everything | What a storekeeper does, and gives out roles |

## Other rules

### Recalls and counts
- A product's batch has only one recall, and no two wards have the same name. Case, spacing, invisible characters and the kind of hyphen are only spelling, and make no difference. Two that were saved before they counted as the same are both kept.
- A batch is fixed, apart from its spelling, once any ward has reported units as used or set aside, or recorded a transfer or a find, even if that was taken back. Nothing of such an edit is saved, and the storekeeper is told to close the recall and open one for the right batch. After a new product name, the wards are told to check their counts.
- A deadline can't be set to a day that's over in every time zone. One that has passed on the reader's device marks the recall as overdue, and stops nothing.
- A correction needs a reason. What was issued to a ward can't be lowered past what it has accounted for or passed on.
- One entry is for at most 1,000,000 units. Matches can take an issue past that, but a correction can only set it to that or less.
- A recall may close with units missing, which stay outstanding. Closing needs a reason unless every unit is used or returned and none is unmatched, and only the storeroom can read it. A transfer or a question that's still waiting can be answered if the recall is reopened.

### Loans
- A receiver may acknowledge fewer units than were passed, or none, and has to say why. The rest stay with the sender, and are flagged on the trail until it has nothing outstanding. A ward that acknowledged units by mistake passes them back.
- A find says how many units a ward has beyond its own count, whether they're set aside or used, and which other ward lent them, or "We don't know". The ward may still have units outstanding. It can withdraw all that are unmatched, with a reason.
- The named ward is asked how many were its own. It may say from none up to the number asked, and no more than it has left to report. Fewer than asked needs a reason, which the finder can read. The agreed units count as passed on by the lender, and as received and then set aside or used by the finder.
- A storekeeper can ask any ward but the finder about all of a find's unmatched units, even one that has been asked before. Or they can match some or all as issued to the finder, with a reason, which raises its issue. Either of those, or a withdrawal, ends a waiting question.
- The finder and the storeroom see all of a find, with its questions and answers. An asked ward sees only the finder, the note, the number that it was asked about and how its own question ended. If that was without an answer, it sees "No longer asked" and not why, since the reason could tell it of other wards' counts.
- These checks stop most loans from being counted twice, within a recall:
  - While a ward has a transfer to answer, it can't record a find, and none of its finds can be matched as issued. The storekeeper can still ask a ward. If it has unmatched units, it's reminded beside the transfer to withdraw its find if they're the same boxes.
  - While a ward is asked about a find, it can't pass units to the finder, and is told to answer first.
  - While a lender's own transfer to the finder is waiting, its only answer can be none. It's told to withdraw the transfer if they're the same boxes, or else to wait.
- The storeroom's first screen, a recall's page and the spreadsheet show "Found, not yet matched" apart from the other counts. While there are any, the page doesn't say that every box is accounted for, and a deadline that has passed marks the recall as overdue.
- A ward that has a question to answer is flagged on the trail, and has a row in the table and the spreadsheet, even if it has nothing outstanding.

### Nil reports
- An empty ward is asked to look, on its first screen and the recall's page, and can make a nil report unless it has a transfer to answer. Who made it and when then replace the request. Both name the ward.
- A nil report ends in only three ways: the ward takes it back, with a reason; the ward stops being empty; or the product or batch changes other than in spelling, which it never prevents. That last adds a line that gives the old ones. Once ended, it has to be made again, even if the change is undone.
- The storeroom's page lists the empty wards by name, in two groups with a count each: "Looked, and have none", with who said so and when, and "Yet to say". A closed recall shows only the first.

### Out-of-date screens
- A press is stopped as out of date, and nothing is saved, if what it goes by has changed since the person saw it:
  - A count, a step with a find, and making or taking back a nil report go by the ward's figures, even if those have changed back. An answer to a question goes by the lender's, and the other steps with a find by the finder's. For a half-typed report, even its author's own change counts, such as an acknowledgement.
  - A find and a nil report also go by the product and the batch. The first press is stopped if either, or the person's ward, has changed since that tab first showed the recall.
  - Closing and reopening go by the recall's whole history.
- Any entry stays on the page while its author signs in again, and its first press is stopped if the ward, its figures, the product or the batch changed meanwhile. After Back, a link, a reload or a closed tab, a half-typed report only comes back if none of those has changed. Moving someone to another ward clears what they had typed, and stops their next report on the open page once.

### Mail
A ward has *work* in an open recall if it has units outstanding, or a transfer or a question to answer. Its own unmatched units aren't work. This is all the mail about recalls, and none of it has counts:
- Every ward is mailed when a recall opens, and when its product or batch is corrected. One that was issued none is asked to look for borrowed units.
- A ward is mailed when it's issued more, other than by a match, and when it has a transfer or a question to answer.
- Each ward that has work in a recall is mailed when that's made urgent or is reopened. An edit that also corrects the product or batch sends only the mail about that, marked as urgent.
- Someone who has already joined, and is put on a ward or moved to another, gets one mail that names each recall in which that ward has work, if there's any.

A ward's mail goes to all of its people, including those who are only invited. A mail that's held up isn't sent to someone who has since left the ward, and leaves out a recall that has since closed.

### On screen
- An invitation, live or expired, doesn't count as staff. The list of wards, the trail and "Yet to say" mark a ward that has nobody, or say "Invited, but nobody has joined". On the trail, that links to the people screen, and stands in place of "No report yet" or under the last report.
- Any text that a person typed wraps, on every screen. A table may scroll within its own frame.
