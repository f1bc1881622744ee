# Notes

## Open questions about the spec
None.

## Rules that must always hold
1. Every roll in a group is predicted to finish within the customer's tolerances, in both length and width.
2. On every sheet, each roll of the lot, late or not, is in exactly one group or on the exception list.
3. Changing the wash recipe withdraws the approval of every delivery, and no test from the old recipe is used again.
4. No roll is grouped on a measurement that's still in doubt.
5. What gets approved is the plan that I was shown. While the lot stays approved, nothing changes an approved group's number or enlargement, or an approved roll's line or group.
6. Whatever the desk has confirmed is still there after a crash.
7. On every proposed sheet, a new group's enlargement is the middle of what the rolls listed under it allow, in length and in width. A middle that falls between two steps of 0.1% takes the lower one. An approved group keeps its enlargement when late rolls join it.
8. No roll is newly planned or approved on a single reading in a lot that has no median to check it by. An approved roll is never checked again while the lot stays approved.
9. A command changes only the lot that I last chose, and never another that took its name. NEW and DELETE name their own lot, but the chosen lot's name means the chosen lot.
10. Once an approval is withdrawn, by WITHDRAW or by a change of recipe, the lot is approved again only from a plan that was shown after that.
11. A late roll is in a group on SHEET only once a plan that showed it there is approved, with a test beyond doubt that puts it within tolerance.
12. TERMS never withdraws an approval or discards a test.
13. A late roll is approved only under the terms that its plan was made for.
14. A sheet with lines that were planned for other sizes says so, and names the sizes to cut. A size includes its tolerances.
15. No roll is newly planned or approved on one reading that looks sideways.
16. TERMS is never taken if an enlargement on the approved sheet would put its roll out of tolerance, and its refusal names exactly those rolls.

## Other rules
- A measurement is doubtful if its square shrank by over 15% or grew by over 2%, or is over 3 points of shrinkage from the lot's median. Two readings agree if they're within 0.4% of the square's side, which is 2 mm in 500.
- Wherever a single reading is compared with the median, it's also doubted as `sideways` if its length exceeds its width by over 1% of the square's side while the median's width exceeds its length by over 1%, or the other way round. `unusual` and `outlier` come first.
- A lot has a median once three of its rolls have a reading that counts. A doubted one does, and so does the first of those that agree, but a disputed or erratic roll has none. Of an even number, it's the longer of the middle two. Every reading is compared with it again after each new one, and after a roll is dropped or set aside, so DROP and ASIDE may ask for repeats. A doubt is never taken back.
- When a reading, DROP or ASIDE leaves a lot with no median and no roll waiting for a reading, each roll that rests on one reading is doubted as `unchecked`. So if rolls are added and measured one at a time, the first two are read twice.
- In an approved lot, the median is that of all the rolls, but only late ones are doubted.
- WITHDRAW itself doubts nothing. Rolls that were approved are compared with the median again at once if no roll is waiting for a reading, and otherwise at the next reading, DROP or ASIDE.
- An unapproved lot that an earlier release saved is judged by today's rules of doubt before any command sees it. STATUS shows those doubts and PLAN asks for their repeats, but no other reply does.
- The technician gives each lot a limit of 1 to 12 groups. Keeping rolls off the exception list comes before saving a group, so a group may have just one roll.
- A lot has one finished length and one finished width at a time. For a range of sizes with the same tolerances, enter the largest, which has the least room for error.
- The same lot always gets the same plan, so the search's allowance is a count and not a time. PLAN may take two seconds for 1,000 rolls.
- With uneven tolerances, a group's enlargement aims at the middle of the range and not at the nominal size.
- A roll that suits two groups joins the closer one, by the gaps from its own middle in length and in width, added together. On rare lots that pulls against rule 7, because moving rolls keeps shifting the middles round in a circle. Then the middle comes first, and a roll may stay in a group that suits it but isn't its closest. The same goes for a lot whose rolls are still moving after 200 rounds of centering.
- A late roll that any approved group suits joins the closest of those, even if a new group would be closer. A tie goes to the lower number. The other late rolls are planned as a lot of their own, within the groups that the limit leaves.
- An approved exception stays one, with the same line, even if a later delivery makes a group that would suit it, or new terms would let it join one.
- TERMS on an approved lot gets `ERR approved` if its limit is below the number of groups on the sheet, or if a grouped or `no_group` roll would finish outside the new tolerances, with the sheet's enlargement on the new size. So a larger size with the same tolerances is refused if a roll was already at their edge.
- An earlier release took terms that left a `no_group` roll out of tolerance. Such a lot keeps its terms and its lines, but TERMS refuses those sizes there too, even just to change the limit on groups.
- A plan is still good if the terms are changed and then changed back.
- Each approval of late rolls is a delivery, however many LATE commands added them, and even if they're all exceptions. A sheet's last line gives only the latest approval.
- A second LOGIN, and QUIT with more words after it, get `ERR unknown_command`, and so end the choice of lot too.
- A plan is good for one APPROVE, even if that's refused or can't be saved. Another try takes a new PLAN.
- Dropping a roll and entering it again moves it to the end of the lot. That changes the sheet's order, so it takes a new PLAN, even with the same readings.
- A sheet that an earlier release approved stays as it is, since it may have been cut already, even if a group is off its middle or rests on an unrepeated outlier, or a sideways or unchecked reading. It isn't checked again, and SHEET gives no warning. After WITHDRAW, PLAN asks for the repeats and gives a centered one.
- A change of recipe covers just the chosen lot, and discards its tests, so they don't count if it goes back to an earlier recipe. It also brings back the rolls that were set aside, since each gets a new square.
- An altered wash needs a new name, on each lot that uses it. `CHANGE RECIPE` with the lot's own name keeps the approval and the tests, so that it's safe to send twice.
