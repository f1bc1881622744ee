# Notes

## Open questions about the spec
None.

## Rules that must always hold
1. **Tolerance.** Every roll in a group is predicted to finish within the customer's tolerances, in both length and width.
2. **Exactly once.** On every sheet, each roll of the lot, late or not, is in exactly one group or on the exception list.
3. **Recipe.** Changing the wash recipe withdraws the approval of every delivery, and no test from the old recipe is used again.
4. **Doubt.** No roll is grouped on a measurement that's still in doubt. None is newly planned or approved on a single reading that looks sideways, or that has no median to check it by.
5. **As shown.** What gets approved is the plan that the technician was shown, under the terms that it was made for. A late roll is in a group on SHEET only once such a plan has put it there. After a withdrawal, by WITHDRAW or by a change of recipe, it takes a plan that was shown since.
6. **As cut.** While a lot stays approved, nothing changes an approved group's number or enlargement, or an approved roll's line or group, and no approved roll is checked again. That goes for exceptions too, and for a sheet that an earlier release approved by other rules.
7. **Middle.** On every proposed sheet, a new group's enlargement is the middle of what the rolls listed under it allow, in length and in width, even if uneven tolerances put that off the nominal size. A middle that falls between two steps of 0.1% takes the lower one.
8. **Terms.** TERMS never withdraws an approval or discards a test. It's never taken if an enlargement on the approved sheet would put its roll out of tolerance, and its refusal names exactly those rolls.
9. **Sizes.** A sheet with lines that were planned for other sizes says so, and names the sizes to cut. A size includes its tolerances.
10. **The right lot.** A command changes only the lot that the technician last chose, and never another that took its name. NEW and DELETE name their own lot, but the chosen lot's name means the chosen lot.
11. **Crashes.** Whatever the desk has confirmed is still there after a crash.

## Other rules
- A lot has a median once three of its rolls have a reading that counts. A doubted one does, and so does the first of those that agree, but a disputed or erratic roll has none. Of an even number, it's the longer of the middle two.
- A doubt is never taken back, even if the median moves to its reading. If several apply, the desk gives the first of `unusual`, `outlier` and `sideways`.
- If rolls are added and measured one at a time, the first two are read twice, since the lot can't know that more will come.
- WITHDRAW itself doubts nothing. Rolls that were approved are compared with the median again at once if no roll is waiting for a reading, and otherwise at the next reading, DROP or ASIDE.
- If an earlier release trusted a reading that today's rules doubt, and the roll isn't approved, STATUS shows the doubt and PLAN asks for the repeat, but no other reply does.
- A lot has one finished length and one finished width at a time. For a range of sizes with the same tolerances, enter the largest, which has the least room for error.
- A roll that suits two groups joins the closer one, by the gaps from its own middle in length and in width, added together. On rare lots that pulls against rule 7, because moving rolls keeps shifting the middles round in a circle. Then the middle comes first, and a roll may stay in a group that suits it but isn't its closest. The same goes for a lot whose rolls are still moving after 200 rounds of centering.
- A plan is good for one APPROVE, even if that's refused or can't be saved. It's still good if the terms are changed and then changed back, but not if a roll is dropped and entered again, which moves that roll to the end of the lot.
- Each approval of late rolls is a delivery, however many LATE commands added them, and even if they're all exceptions. A sheet's last line gives only the latest approval, and no approval's number is given out again.
- If an earlier release took terms that left a `no_group` roll out of tolerance, TERMS refuses those sizes for that lot too, even just to change the limit on groups.
- A change of recipe brings back the rolls that were set aside, since each gets a new square.
- A second LOGIN, and QUIT with more words after it, get `ERR unknown_command`, and so end the choice of lot too.
