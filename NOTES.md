# Notes

## Rules that always hold
- Every issued unit is counted exactly once: as used, set aside, returned or outstanding.
- Each found unit is exactly one of unmatched, matched or withdrawn, and none is matched twice. Until it's matched, it changes no count.
- No unit moves between wards unless both have agreed: by a transfer and its acknowledgement, or by a find and the lender's answer.
- No ward accounts for more units than it has, and no count is below zero.
- Passed units stay with the sender until the receiver agrees. Meanwhile the sender can't report them as anything else, or pass them again.
- Only the sender can record or withdraw a transfer, and only the receiver can answer it. Once it's answered or withdrawn, it never changes.
- Only the finder records or withdraws a find, and only the ward that's asked answers a question, once.
- Only a ward's own staff say what it has used or set aside, in a report or a find. A storekeeper never reports, acknowledges, records a find or answers for a ward, even one that has nobody on it.
- Only a ward's own staff can say that it has looked and has none, or take that back.
- No ward is shown as having none unless it's empty: its issued, received and unmatched figures are all zero.
- No ward learns whether another has said that it has none.
- A person is on one ward at most. A storekeeper is never on one, and nor is a disabled account. Someone who is made a storekeeper, or is disabled, leaves theirs.
- Only a storekeeper says what was issued or returned, runs a recall, or decides who is on which ward.
- A ward sees only its own counts and history, and its own part in transfers and finds, on screen and by mail. Naming a lender tells it nothing of that ward's counts, and no refusal tells it of a transfer that it took no part in.
- Every change to a count is written in the history, under the name of whoever made it. A ward's lines add up to its counts, and the history is never edited. Each step with a find is in the finder's history.
- Every line of history can be traced to one account by whoever may read it. Two people may share a name, so each line shows its author's mail address too.
- Nobody's report is saved without warning if their ward, its figures or the batch have changed since they began it.
- "Have none" stands only for the ward, product and batch that were searched.
- What a ward reported about one batch never comes to stand for another batch.
- A change of a recall's product or batch is written in the history of each ward that has counts of it.
- A closed recall's counts, transfers and finds don't change, nor which wards have said that they have none. No recall or ward is ever removed.

| Who | Sees | Does |
|-|-|-|
| Someone who isn't on a ward yet | Their own account | Waits to be put on one |
| Ward staff | Every recall's notice, the list of wards, and their own ward's counts, history, transfers, finds and the questions put to it | Report, correct, pass on, withdraw, acknowledge, decline, record a find, answer a question, and say that it has none or take that back, for their own ward |
| A storekeeper | Everything | Opens, edits, closes and reopens recalls, enters what was issued, confirms returns, asks wards about finds or matches them as issued, adds wards, and invites, places and disables ward staff |
| An admin | Everything | What a storekeeper does, and gives out roles |

## Other rules
- Every ward sees every recall's notice, even if it was issued none, since it may have borrowed some.
- An invitation, live or expired, doesn't count as staff. For a ward that has only invitations, the list of wards says "Invited, but nobody has joined". So does the trail, with a link to the people screen, in place of "No report yet" or under the ward's last report. A ward that has nobody on it is marked in the same places.
- Either side can record a loan: the lender as a transfer, or the borrower as a find.
- A receiver may acknowledge fewer units than were passed, or none, and has to say why. The rest stay with the sender.
- A denied transfer stays flagged on the trail until its sender has nothing outstanding.
- A ward that acknowledged units by mistake passes them back.
- A find says how many units a ward has beyond its own count, whether they're set aside or used, and which other ward lent them, or "We don't know". The ward may still have units outstanding. It can withdraw all that are unmatched, with a reason.
- The named ward is asked how many were its own. It may say from none up to the number asked, and no more than it has left to report. Fewer than asked needs a reason, which the finder can read. Those units count as passed on by the lender, and as received and then set aside or used by the finder, and are then like any others.
- A storekeeper can ask any ward but the finder about all of a find's unmatched units, even one that has been asked before. Or they can match some or all as issued to the finder, with a reason, which raises its issue. Either of those, or a withdrawal, ends a waiting question.
- The finder and the storeroom see all of a find, with its questions and answers. An asked ward sees only which ward found the units, the note, the number that it was asked about and how its own question ended. If that was without an answer, it sees "No longer asked" and not why, since the reason could tell it of other wards' counts.
- Within a recall, a ward can't record a find while it has a transfer to answer, or pass units to a ward whose find it's being asked about. It's told to answer first. A lender can't agree to any of a find while its own transfer to the finder is waiting: it's told to withdraw that if they're the same boxes, or else to wait, and it can still answer none. A storekeeper can't match a find as issued while the finder has any transfer to answer, but can still ask a ward. A ward with unmatched units is reminded, beside a transfer to answer, to withdraw its find if they're the same boxes.
- The storeroom's first screen, a recall's page and the spreadsheet show "Found, not yet matched" apart from the other counts. While there are any, the page doesn't say that every box is accounted for, and a deadline that has passed marks the recall as overdue.
- The trail flags a waiting question under the ward that's asked, even if that has nothing outstanding. While it's asked, that ward also has a row in the table and the spreadsheet.
- In an open recall, an empty ward can say "We've looked, and have none", unless it has a transfer to answer. That adds a line to its history, changes no count and sends no mail. Its first screen and the recall's page then show who said so and when, in place of the request to look. The request and what replaces it both name the ward.
- The ward can take that back, with a reason, which adds another line. It also ends when the ward stops being empty, and a ward that's empty again has to say it again. A new product name or batch ends it, with a line that gives the old ones, and changing them back doesn't restore it. Another spelling of either leaves it standing, and having said it doesn't stop either from being corrected. A transfer that's waiting or declined doesn't end it, and nor does a question.
- The storeroom's page for a recall lists the empty wards by name, in two groups with a count each. "Looked, and have none" shows who said so and when. "Yet to say" has the rest, and marks a ward that has nobody to report, as the trail does. A closed recall shows only the first group.
- A correction needs a reason, and adds a line to the history.
- What was issued to a ward can't be lowered past what the ward has already accounted for or passed on.
- A count isn't saved if the ward's figures have changed since the person saw them, even if they've changed back, so two colleagues don't both report the same boxes. That goes for each step with a find too: an answer goes by the lender's figures, and the other steps by the finder's. It goes for saying that a ward has none, and taking that back. Nor is a find saved, or a ward said to have none, from a screen that shows another product or batch, or by the first press after the person's ward, the product or the batch has changed since that tab first showed the recall. Moving someone clears what they had typed, and stops their next report on the open page once. Likewise, a recall isn't closed or reopened from a screen that has missed a line of its history. Adding a ward to a recall only checks that it has been issued none.
- A half-typed report only comes back after Back, a link, a reload or a closed tab if the ward, its figures and the product and batch are as they were when it was begun. Any entry stays on the page while its author signs in again, and its first press is stopped if any of those changed meanwhile. A half-typed report is stopped once even if the change was its author's own, such as an acknowledgement.
- A product's batch has only one recall, and no two wards have the same name. Case, spacing, invisible characters and the kind of hyphen don't make a difference. Two that were saved before they counted as the same are both kept.
- A recall's batch can't be changed once any ward has reported units as used or set aside, or recorded a transfer or a find, even if that was taken back or withdrawn. Nothing of that edit is saved, and the storekeeper is told to close the recall and open one for the right batch. A spelling that counts as the same number is still accepted, and so is a new name for the product: the counts carry over, and the wards are told to check them.
- A deadline can't be set to a day that's over in every time zone. One that has passed on the reader's device marks the recall as overdue, and stops nothing.
- A recall may close with units missing, which stay outstanding. Closing needs a reason unless every unit is used or returned and none is unmatched, and only the storeroom can read it. A transfer that's still waiting stays with its sender. It can be answered if the recall is reopened, and so can a question.
- Every ward's staff are mailed when a recall opens, and when its product or batch is corrected. A ward that was issued none is asked to look for borrowed units. A ward is also mailed when it's issued more, other than by a match, and when it has a transfer or a question to answer. A finder isn't mailed a lender's answer, or a match as issued.
- Someone who is only invited gets all of their ward's mail.
- A ward has work in an open recall if it has units outstanding, or a transfer or a question to answer. Its own unmatched units aren't work. When a recall is made urgent or is reopened, the staff of each ward that has work in it are mailed. One edit sends each person one mail at most, so if it also corrects the product or batch, every ward gets the mail about that, marked as urgent.
- Someone who has already joined, and is put on a ward or moved to another, gets one mail that names each recall in which that ward has work, or none if there's no such recall. An invitation has no second mail, even if it's moved to another ward before it's accepted.
- A mail that's held up isn't sent to someone who has since left the ward, and leaves out a recall that has since closed.
- No mail has counts, and there's no limit on mail.
- Any text that a person typed wraps, on every screen. A table may scroll within its own frame.
- One entry is for at most 1,000,000 units. Matches can take an issue past that, but a correction can only set it to that or less.
