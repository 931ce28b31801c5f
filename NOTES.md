# Notes

## Open questions
The brief is silent on these. Each has the answer that the app gives today.

- **Can a new name make it another product?** Yes. The product's name can be corrected after wards have reported, and the portal can't tell "Gloves" to "Nitrile gloves" from "Gloves" to "Masks". The counts carry over, and each ward that has any is told to check them.
- **Is someone who is only invited mailed when a recall is made urgent or reopened?** Yes. They don't count as staff, but they get all of their ward's other mail.

## Rules that always hold
- Every issued unit is counted exactly once: as used, set aside, returned or outstanding.
- No ward accounts for more units than it has, and no count is below zero.
- Passed units stay with the sender until the receiver agrees. Meanwhile the sender can't report them as anything else, or pass them again.
- Only the sender can record or withdraw a transfer, and only the receiver can answer it. Once it's answered or withdrawn, it never changes.
- Only a ward's own staff say what it has used or set aside. A storekeeper never reports or acknowledges for a ward, even one that has nobody on it.
- A person is on one ward at most. A storekeeper is never on one, and nor is a disabled account. Someone who is made a storekeeper, or is disabled, leaves theirs.
- Only a storekeeper says what was issued or returned, runs a recall, or decides who is on which ward.
- A ward sees only its own counts and history, and the transfers that it took part in, on screen and by mail.
- Every change to a count is written in the history, under the name of whoever made it. A ward's lines add up to its counts, and the history is never edited.
- Every line of history can be traced to one account by whoever may read it. Two people may share a name, so each line shows its author's mail address too.
- What a ward reported about one batch never comes to stand for another batch.
- A change of a recall's product or batch is written in the history of each ward that has counts of it.
- A closed recall's counts and transfers don't change, and no recall or ward is ever removed.

| Who | Sees | Does |
|-|-|-|
| Someone who isn't on a ward yet | Their own account | Waits to be put on one |
| Ward staff | Every recall's notice, the list of wards, and their own ward's counts, history and transfers | Report, correct, pass on, withdraw, acknowledge and decline, for their own ward |
| A storekeeper | Everything | Opens, edits, closes and reopens recalls, enters what was issued, confirms returns, adds wards, and invites, places and disables ward staff |
| An admin | Everything | What a storekeeper does, and gives out roles |

## Other rules
- Every ward sees every recall's notice, even if it was issued none, since it may have borrowed some.
- An invitation, live or expired, doesn't count as staff. For a ward that has only invitations, the list of wards says "Invited, but nobody has joined". So does the trail, with a link to the people screen, in place of "No report yet" or under the ward's last report. A ward that has nobody on it is marked in the same places.
- The ward that passed the units on records a loan. A ward that borrowed some has to ask the lender.
- A receiver may acknowledge fewer units than were passed, or none, and has to say why. The rest stay with the sender.
- A denied transfer stays flagged on the trail until its sender has nothing outstanding.
- A ward that acknowledged units by mistake passes them back.
- A correction needs a reason, and adds a line to the history.
- What was issued to a ward can't be lowered past what the ward has already accounted for or passed on.
- A count isn't saved if the ward's figures have changed since the person saw them, even if they've changed back, so two colleagues don't both report the same boxes. Likewise, a recall isn't closed or reopened from a screen that has missed a line of its history. Adding a ward to a recall only checks that it has been issued none.
- A product's batch has only one recall, and no two wards have the same name. Case, spacing, invisible characters and the kind of hyphen don't make a difference. Two that were saved before they counted as the same are both kept.
- A recall's batch can't be changed once any ward has reported units as used or set aside, or recorded a transfer, even if that was taken back or withdrawn. Nothing of that edit is saved, and the storekeeper is told to close the recall and open one for the right batch. A spelling that counts as the same number is still accepted, and so is a new name for the product.
- A deadline can't be set to a day that's over in every time zone. One that has passed on the reader's device marks the recall as overdue, and stops nothing.
- A recall may close with units missing, which stay outstanding. Closing needs a reason unless every unit is used or returned, and only the storeroom can read it. A transfer that's still waiting stays with its sender, and can be answered if the recall is reopened.
- A ward's staff are mailed when it's issued units of a recalled batch, when it has a transfer to answer, and when the product or batch that it has counts of is corrected.
- A ward has work in an open recall if it has units outstanding or a transfer to answer. When a recall is made urgent or is reopened, the staff of each ward that has work in it are mailed. One edit sends each person one mail at most, so if it also corrects the product or batch, a ward that has counts gets the mail about that, marked as urgent.
- Someone who has already joined, and is put on a ward or moved to another, gets one mail that names each recall in which that ward has work, or none if there's no such recall. An invitation has no second mail, even if it's moved to another ward before it's accepted.
- A mail that's held up isn't sent to someone who has since left the ward, and leaves out a recall that has since closed.
- No mail has counts, and there's no limit on mail.
- Any text that a person typed wraps, on every screen. A table may scroll within its own frame.
- One entry is for at most 1,000,000 units.
