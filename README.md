# Denim Shrinkage Grouping Desk
A TCP server that turns test washes into a few groups of denim rolls. Each group shares one enlarged cutting pattern that brings the finished jeans within the customer's tolerances, and the other rolls go on an exception list.

## Running it
    stet build
    export TOKEN=$(python3 -c 'import secrets; print(secrets.token_hex(16))')
    TOKENS=ayse:$TOKEN tmp/main --listen 127.0.0.1:7400 --data data

`TOKENS` has a `name:token` pair for each technician, with commas between them. Lots are saved in the `--data` folder. Connect with any line-based client, such as `nc 127.0.0.1 7400`. There's no encryption, so keep the server on a network that you trust.

## A dialogue
The technician sends the lines that are marked `>`, with their own token in place of `$TOKEN`.

    OK denim desk, please LOGIN
    > LOGIN $TOKEN
    OK hello ayse
    > NEW PO-881 RECIPE taş-60 SQUARE 500 LENGTH 1040-10+10 WIDTH 420-5+5 GROUPS 2
    OK LOT PO-881 RECIPE taş-60 SQUARE 500 LENGTH 1040-10+10 WIDTH 420-5+5 GROUPS 2 ROLLS 0
    > ROLLS R1 R2 R3 R4 R5
    OK
    > MEASURE R1 485 495
    OK R1 measured 485x495
    > MEASURE R2 483,5 494
    OK R2 measured 483.5x494
    > MEASURE R3 472 490
    OK R3 measured 472x490
    > MEASURE R4 437 491
    REPEAT R4 2 outlier
    OK R4 doubted 437x491
    > REPEAT R4 2 473 491
    REPEAT R4 3 disagrees
    OK R4 disputed 437x491 473x491
    > REPEAT R4 3 473.5 491
    OK R4 confirmed 473x491 473.5x491
    > MEASURE R5 420 488
    REPEAT R5 2 unusual
    OK R5 doubted 420x488
    > REPEAT R5 2 421 488
    OK R5 confirmed 420x488 421x488
    > PLAN
    GROUP 1 LENGTH +3.2% WIDTH +1.1% ROLLS 2
    ROLL R1 FINISHES 1041.1 BY 420.4
    ROLL R2 FINISHES 1037.9 BY 419.5
    GROUP 2 LENGTH +5.8% WIDTH +1.9% ROLLS 2
    ROLL R3 FINISHES 1038.7 BY 419.4
    ROLL R4 FINISHES 1040.9..1042 BY 420.3
    EXCEPTION R5 no_group LENGTH +18.9% WIDTH +2.4%
    OK PROPOSED LOT PO-881 RECIPE taş-60 GROUPS 2 EXCEPTIONS 1
    > APPROVE
    GROUP 1 LENGTH +3.2% WIDTH +1.1% ROLLS 2
    ROLL R1 FINISHES 1041.1 BY 420.4
    ROLL R2 FINISHES 1037.9 BY 419.5
    GROUP 2 LENGTH +5.8% WIDTH +1.9% ROLLS 2
    ROLL R3 FINISHES 1038.7 BY 419.4
    ROLL R4 FINISHES 1040.9..1042 BY 420.3
    EXCEPTION R5 no_group LENGTH +18.9% WIDTH +2.4%
    OK APPROVED 1 BY ayse AT 2027-01-09T10:00:36.685Z LOT PO-881 RECIPE taş-60 GROUPS 2 EXCEPTIONS 1
    > CHANGE RECIPE enzim-45
    OK WITHDRAWN 1
    > SHEET
    ERR not_approved the lot has no approval, so don't cut it
    > QUIT
    OK goodbye

## Late rolls
Rolls that arrive after an approval are added with `LATE`, and measured as usual. Until they're approved, `SHEET` gives the standing approval, with `EXCEPTION roll late` for each. Suppose that the dialogue above had gone on like this after `APPROVE`:

    > LATE R6
    OK
    > MEASURE R6 484 494
    OK R6 measured 484x494
    > PLAN
    GROUP 1 LENGTH +3.2% WIDTH +1.1% ROLLS 3
    ROLL R1 FINISHES 1041.1 BY 420.4
    ROLL R2 FINISHES 1037.9 BY 419.5
    ROLL R6 FINISHES 1038.9 BY 419.5 DELIVERY 2
    GROUP 2 LENGTH +5.8% WIDTH +1.9% ROLLS 2
    ROLL R3 FINISHES 1038.7 BY 419.4
    ROLL R4 FINISHES 1040.9..1042 BY 420.3
    EXCEPTION R5 no_group LENGTH +18.9% WIDTH +2.4%
    OK PROPOSED LOT PO-881 RECIPE taş-60 GROUPS 2 EXCEPTIONS 1

Approved groups and lines stay as they are. A late roll joins the closest approved group that suits it, and the others get new groups if the lot's limit leaves any. `APPROVE` then approves the whole sheet under a new number, and more rolls may follow. The first approval is delivery 1, and the line of each later roll ends with its delivery.

## New terms for an approved lot
`TERMS` also works on an approved lot, say to allow another group for late rolls, or when the customer revises a size. The lot keeps its approval and its tests, and the next `PLAN` places the late rolls by the new terms.

Approved lines stay as they are, so each gives its prediction for the sizes that it was approved under. After a change of size, one group can have lines for both sizes, and its enlargement applies to either.

`TERMS` gets `ERR approved` if its limit is below the number of approved groups, or if a roll in one of them would finish outside the new tolerances, with its group's enlargement on the new size. Those terms take a `WITHDRAW` first.

## Commands
A reply is any number of detail lines, and then one line that begins with `OK`, or with `ERR`, a word and some advice. A refused request changes no lot, apart from `ERR maybe_saved`. Lengths are in millimeters, with one decimal at most, after a point or a comma. Commands may be in either case, but names are case-sensitive.

A refused `NEW` or `USE` ends your choice of lot, with its recipe and plan. So does any line that gets `ERR unknown_command`, unless it's blank. If the lot that you chose is deleted, you're answered as if its name were still free until your choice ends, even by `DELETE`, and even if someone has made another lot of that name. Only `LOTS` shows that one.

| Command | What it does |
|-|-|
| `LOGIN token` | Has to come first, or the connection is closed. |
| `NEW lot RECIPE name SQUARE mm LENGTH size WIDTH size GROUPS most` | Creates a lot and chooses it. `SQUARE` is the marked side before washing. The size `1040-10+15` allows 1030 to 1055. |
| `USE lot`, `RECIPE name` | Choose a lot, and say which wash your squares had. Readings are taken only while that's the lot's recipe. |
| `ROLLS roll...`, `DROP roll` | Add rolls to the lot, or take one out of it. That can move the median or leave none, so the reply to `DROP` or `ASIDE` may ask for other rolls to be repeated. |
| `LATE roll...` | Adds rolls to an approved lot. Only those can then be measured, retested, set aside or dropped. The lot's line ends with their count, as in `LATE 5`. |
| `MEASURE roll length width` | Gives a washed square's sides. The reply may ask for this roll or earlier ones to be repeated. If the last reading leaves under three rolls to compare, every square has to be read twice. |
| `REPEAT roll number length width` | Gives the second or third reading, when asked. |
| `RETEST roll`, `ASIDE roll` | Discard a roll's readings, to start again or to put it on the exception list. |
| `STATUS` | Lists each roll and its readings. |
| `TERMS LENGTH size WIDTH size GROUPS most` | Changes the sizes or the limit on groups, and keeps the tests and any approval. |
| `PLAN` | Proposes groups, or lists the readings that are still needed. |
| `APPROVE` | Approves the plan that you were last shown, unless the lot is no longer as it was then, or anyone has approved it since. The lot is then locked, apart from late rolls and `TERMS`. |
| `SHEET` | Prints the approved groups and exceptions. Check it before cutting, since nobody is told of a withdrawal. |
| `WITHDRAW` | Withdraws the approval of every delivery, and keeps the tests. No roll is then late, and every reading is checked again before a plan. |
| `CHANGE RECIPE name` | Changes this lot's wash, withdraws the approval and **discards the tests**. Naming the recipe that it already has changes nothing, and gets `OK UNCHANGED`. |
| `LOTS [after]`, `DELETE lot` | List the lots, 100 at a time, or delete one that isn't approved. |
| `HELP`, `QUIT` | List the commands, or end the dialogue. |

A finished size is predicted as `size × (1 + enlargement) × washed side ÷ square`, and enlargements go in steps of 0.1%. A roll that was measured again has to fit by each of the readings that agree. NOTES.md says when a reading is doubted.

| Exception | Why the roll needs separate treatment |
|-|-|
| `no_group` | No group's pattern suited it when it was planned. The line gives an enlargement that would. |
| `no_pattern` | The tolerances are too tight for any enlargement to suit its readings. |
| `erratic` | No two of its three readings agree. |
| `set_aside` | A technician set it aside. |
| `late` | It came after the latest approval, so don't cut it yet. |

The desk holds 10,000 lots of up to 1,000 rolls, and a line may have 4,096 bytes.

A small lot gets the best plan that there is, with the fewest exceptions and then the fewest groups. **A large lot's plan isn't always the best, and the reply doesn't say when.** From about 100 scattered rolls up, there can be too many groupings to try them all, and the desk gives the best that it finds in a fixed amount of work. That takes under a second for 1,000 rolls, and the same lot always gets the same plan. Of 80 lots of 100 to 1,000 rolls, a much longer search improved on one, by one roll.

## What's proved
**The printed sheet.** These are proved of the text of a reply to `PLAN`, `APPROVE` or `SHEET`, above its last line. src/reader.stet says how the claims read it. Each line goes by the terms that its delivery was approved under, or is being planned under.
- Every roll on a `ROLL` line has a settled test. With the enlargement in the `GROUP` line above it, it's predicted to finish within tolerance in both length and width, with no rounding. The sizes on its line are those predictions, to the nearest tenth, and are within tolerance too.
- Each roll of the lot is on exactly one `ROLL` or `EXCEPTION` line, and no other roll is on one.
- Each exception's reason is true, and the enlargement on a `no_group` line suits its roll.
- No roll is on a `ROLL` line while it's late for that sheet. Each line but a `late` one ends with its roll's delivery, unless that's the first.

**The plan.** These stop at the sheet's contents, before they're printed.
- A roll is planned as an exception only if none of that sheet's enlargements suits it. One may suit it later, after another delivery or new terms. That the plan has good groups, or any at all, is only tested.
- A late roll that an approved group suits joins the closest such group, or the first of those that are equally close.
- In a proposed plan, each new group's enlargement is the middle of what the rolls listed under it allow, in both length and width, or the lower step if the middle falls between two.
- A plan never has more groups than the lot's limit. Centering the search's patterns adds none, and leaves out no roll that one of them suited.
- The annealing that follows a search that was cut short never leaves more rolls without a pattern.
- The search and the centering both come to an end.

**Approval.**
- `APPROVE` saves the plan that `PLAN` printed, and that plan is what's read back from the lot. It prints as the same text, above the last line.
- Approval is refused exactly if the lot is gone, is approved and has no late roll, has an unapproved roll that's waiting for a reading or rests on one that's an outlier or unchecked, or differs from the one that the plan was made for, even in the order of its rolls. That's once the connection has a plan, and apart from a failure to save.
- Each of a lot's methods counts an approval that it withdraws, and never takes that back. A plan is refused unless the count is what it was when the plan was made.
- A saved plan has just one sheet: the claims fix each roll's group, the order of groups and rolls, and each exception. So a change to how rolls are placed can't alter an approved sheet and still be proved, unless it also edits those claims' definitions in src/sheets.stet, src/deliveries.stet or src/fit.stet.
- While a lot stays approved, its sheet is only added to, apart from the `late` exceptions. Each group keeps its place, its enlargement and its rolls, and each exception keeps its reason. That their lines keep their wording is only tested.

**Terms.**
- Setting a lot's terms changes nothing else, so it withdraws no approval and discards no test.
- New terms are refused exactly if the lot is approved, and has more groups than they allow or a grouped roll that would be outside their tolerances. That's once they're well written and the lot is found, and apart from a failure to save.
- Each roll that a plan newly puts in a group is within the tolerances that the lot has then. A plan is approved only while the lot has the terms that it was made for, and the approval saves those.

**Doubt.** The median is the whole lot's, but these are about the rolls that no approval covers. An approved roll's test never changes while the lot stays approved.
- A first reading that shrank by over 15% or grew by over 2% is doubted. After each reading, so is every unrepeated one that's over 3 points from the lot's median, if enough rolls have been read to give one. No other is marked as an outlier.
- No change to a lot leaves such a reading trusted, once every roll has been read or set aside. A withdrawal may leave one, which is then doubted before any plan.
- A reading marks the unrepeated ones as unchecked exactly if it leaves the lot with no median and nothing to wait for. `DROP` and `ASIDE` leave none trusted in such a lot either.
- No roll is newly planned or approved on an unrepeated outlier, or on a single reading in a lot with no median, even in a lot that an earlier release saved.
- A doubted reading counts only if another is within 0.4% of the square's side of it. A roll is erratic only if its second reading doesn't agree with the first, and its third agrees with neither.
- A possible reading that a lot is waiting for is always taken, unless it's given for another recipe, and then it never is. That's apart from a failure to save.

**Saved lots.** These are proved for every command, and each save checks them too.
- An approved lot can't be deleted or replaced. While it stays approved, it keeps its recipe and each approval with its terms, and each approved roll keeps its test, its delivery and its place in the order.
- It can lose its approval, or else change its recipe and lose its approval and its tests together. Either way it keeps every roll, and none is late or marked.
- Whatever changes a lot's recipe leaves it with no approval and no tests.
- Each new lot gets a serial that no earlier lot has had, and keeps it.

**The right lot.** An edit, an approval or a deletion is given a name and a serial, and changes no lot but the one that has both. That a connection gives those of the lot that it chose is proved for `APPROVE`, and otherwise only tested.

The proofs take the store's word that it keeps what it's given. They're about requests that finish, and not one that panics or runs out of memory.

## What's only tested
- That the wording and rounding of an approved sheet stay as they were in the first releases, with its groups' numbers and its last line. A plain model prints generated approvals, and has to match to the byte. It then adds drawn deliveries to them, with and without changes of terms, where the rolls that no approved group suits have to get the plan of a lot of their own.
- That a lot which an earlier release saved is read as it was, with its terms given to each of its approvals.
- Reading requests, and wording the other replies, including which repeats they ask for.
- That only `APPROVE` ends a roll's lateness while the lot stays approved, and which edits an approved lot refuses.
- That `TERMS`, `ROLLS`, `LATE`, `DROP`, `ASIDE`, `RETEST`, `WITHDRAW` and `DELETE` make the change that was asked for, and that a reading or a change of recipe is then saved in the chosen lot.
- That a connection keeps track of its lot and its recipe, keeps the plan that it was shown until `APPROVE`, and sends the sheet of the lot that it chose. That includes what a slip or a deletion ends, and when the reply is `OK UNCHANGED`. Drawn dialogues of two technicians are compared with a plain model.
- That `PLAN` is refused while a roll is waiting for a reading, and which readings are refused as impossible.
- That the search finds the fewest exceptions and then the fewest groups. It's compared with trying every grouping on small lots. Large ones are compared with groupings that are known to work, and have to get the same plan twice. How long it takes was only measured.
- That a plan seldom has to hold a roll away from its closest group. NOTES.md says when it may.
- Signing in, technicians who act at once, and that confirmed changes survive a crash or a power failure. A reading, a first and a later approval, a change of terms and a change of recipe are each tried with a fault at every write.
