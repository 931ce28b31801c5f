# Notes

## Open questions
The brief is silent on these. Each has the answer that the app gives today.

- **Should counts survive a change of batch?** They do, since it may only mend a typo. So if G-1 is corrected to G-7, what a ward set aside of G-1 counts as G-7 until it takes that back, and a waiting transfer can still be acknowledged. The ward is told to check. The alternative is to refuse the change once any ward has reported.
- **Should a storekeeper be able to give themselves a ward's account?** They can, by inviting a second address of their own, under any name. They could then report in a colleague's name, since the history shows names and two people may share one. The alternative is that only an admin invites and places people.
- **Does an invitation count as having someone on a ward?** Yes, even once it has expired. The storeroom then sees "No report yet", and not that nobody is there to report.
- **Is someone who joins a ward mailed about its open recalls?** No. They see them when they sign in. Nor is anyone mailed when a recall is reopened or made urgent.
- **Is there a limit on mail?** No. Every transfer mails the receiver's staff, even one that's withdrawn at once.
- **When does the trail stop flagging a denied transfer?** Only when its sender has nothing outstanding, since nothing says which units a later report is about.
- **Who records a loan?** Only the ward that passed the units on. A ward that borrowed some has to ask the lender to record it.
- **Can the storekeeper report or acknowledge for a ward?** No, not even for a ward that has nobody signed up. So units have to be set aside by their ward before their return can be confirmed.
- **Can a recall end with units missing?** Yes, with a written reason. They stay outstanding, and are never written off.
- **Can someone work on two wards?** No. The storekeeper moves them from one to the other.

## Rules that always hold
- Every issued unit is counted exactly once: as used, set aside, returned or outstanding.
- No ward accounts for more units than it has, and no count is below zero.
- Passed units stay with the sender until the receiver agrees. Meanwhile the sender can't report them as anything else, or pass them again.
- Only the sender can record or withdraw a transfer, and only the receiver can answer it. Once it's answered or withdrawn, it never changes.
- Only a ward's own staff say what it has used or set aside.
- A storekeeper is never on a ward, and nor is a disabled account. Someone who is made a storekeeper, or is disabled, leaves theirs.
- Only a storekeeper says what was issued or returned, runs a recall, or decides who is on which ward.
- A ward sees only its own counts and history, and the transfers that it took part in.
- Every change to a count is written in the history, under the name of whoever made it. A ward's lines add up to its counts, and the history is never edited.
- A change of a recall's product or batch is written in the history of each ward that has counts of it.
- A closed recall's counts and transfers don't change, and no recall or ward is ever removed.

| Who | Sees | Does |
|-|-|-|
| Someone who isn't on a ward yet | Their own account | Waits to be put on one |
| Ward staff | Every recall's notice, the list of wards, and their own ward's counts, history and transfers | Report, correct, pass on, withdraw, acknowledge and decline, for their own ward |
| A storekeeper | Everything | Opens, edits, closes and reopens recalls, enters what was issued, confirms returns, adds wards, and invites, places and disables ward staff |
| An admin | Everything | What a storekeeper does, and gives out roles |

## Other rules
- Every ward sees every recall's notice, even if it was issued none, since it may have borrowed some.
- A receiver may acknowledge fewer units than were passed, or none, and has to say why. The rest stay with the sender.
- A ward that acknowledged units by mistake passes them back.
- A correction needs a reason, and adds a line to the history.
- What was issued to a ward can't be lowered past what the ward has already accounted for or passed on.
- A count isn't saved if the ward's figures have changed since the person saw them, even if they've changed back, so two colleagues don't both report the same boxes. Likewise, a recall isn't closed or reopened from a screen that has missed a line of its history. Adding a ward to a recall only checks that it has been issued none.
- A product's batch has only one recall, and no two wards have the same name. Case, spacing, invisible characters and the kind of hyphen don't make a difference. Two that were saved before they counted as the same are both kept.
- A deadline can't be set to a day that's over in every time zone. One that has passed on the reader's device marks the recall as overdue, and stops nothing.
- Closing a recall needs a reason unless every unit is used or returned, and only the storeroom can read it. A transfer that's still waiting stays with its sender, and can be answered if the recall is reopened.
- A ward's staff are mailed when it's issued units of a recalled batch, when it has a transfer to answer, and when the product or batch that it has counts of is corrected. The mail has no counts.
- One entry is for at most 1,000,000 units.
