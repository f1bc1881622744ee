# Denim Shrinkage Grouping Desk
A TCP server that turns test washes into a few groups of denim rolls. Each group shares one enlarged cutting pattern that brings the finished jeans within the customer's tolerances, and the other rolls go on an exception list.

## Running it
    stet build
    export TOKEN=$(python3 -c 'import secrets; print(secrets.token_hex(16))')
    TOKENS=ayse:$TOKEN tmp/main --listen 127.0.0.1:7400 --data data

`TOKENS` has a `name:token` pair for each technician, with commas between them. Lots are saved in the `--data` folder. Connect with any line-based client, such as `nc 127.0.0.1 7400`. There's no encryption, so keep the server on a network that you trust.

## A dialogue
The technician sends the lines that are marked `>`, with their own token in place of `$TOKEN`.

    OK denim desk, please LOGIN
    > LOGIN $TOKEN
    OK hello ayse
    > NEW PO-881 RECIPE taş-60 SQUARE 500 LENGTH 1040-10+10 WIDTH 420-5+5 GROUPS 2
    OK LOT PO-881 RECIPE taş-60 SQUARE 500 LENGTH 1040-10+10 WIDTH 420-5+5 GROUPS 2 ROLLS 0
    > ROLLS R1 R2 R3 R4 R5
    OK
    > MEASURE R1 485 495
    OK R1 measured 485x495
    > MEASURE R2 483,5 494
    OK R2 measured 483.5x494
    > MEASURE R3 472 490
    OK R3 measured 472x490
    > MEASURE R4 437 491
    REPEAT R4 2 outlier
    OK R4 doubted 437x491
    > REPEAT R4 2 473 491
    REPEAT R4 3 disagrees
    OK R4 disputed 437x491 473x491
    > REPEAT R4 3 473.5 491
    OK R4 confirmed 473x491 473.5x491
    > MEASURE R5 420 488
    REPEAT R5 2 unusual
    OK R5 doubted 420x488
    > REPEAT R5 2 421 488
    OK R5 confirmed 420x488 421x488
    > PLAN
    GROUP 1 LENGTH +3.2% WIDTH +1.1% ROLLS 2
    ROLL R1 FINISHES 1041.1 BY 420.4
    ROLL R2 FINISHES 1037.9 BY 419.5
    GROUP 2 LENGTH +5.8% WIDTH +1.9% ROLLS 2
    ROLL R3 FINISHES 1038.7 BY 419.4
    ROLL R4 FINISHES 1040.9..1042 BY 420.3
    EXCEPTION R5 no_group LENGTH +18.9% WIDTH +2.4%
    OK PROPOSED LOT PO-881 RECIPE taş-60 GROUPS 2 EXCEPTIONS 1
    > APPROVE
    GROUP 1 LENGTH +3.2% WIDTH +1.1% ROLLS 2
    ROLL R1 FINISHES 1041.1 BY 420.4
    ROLL R2 FINISHES 1037.9 BY 419.5
    GROUP 2 LENGTH +5.8% WIDTH +1.9% ROLLS 2
    ROLL R3 FINISHES 1038.7 BY 419.4
    ROLL R4 FINISHES 1040.9..1042 BY 420.3
    EXCEPTION R5 no_group LENGTH +18.9% WIDTH +2.4%
    OK APPROVED 1 BY ayse AT 2027-01-09T10:00:36.685Z LOT PO-881 RECIPE taş-60 GROUPS 2 EXCEPTIONS 1
    > CHANGE RECIPE enzim-45
    OK WITHDRAWN 1
    > SHEET
    ERR not_approved the lot has no approval, so don't cut it
    > QUIT
    OK goodbye

## Late rolls
Rolls that arrive after an approval are added with `LATE`, and measured as usual. Until they're approved, `SHEET` gives the standing approval, with `EXCEPTION roll late` for each. Suppose that the dialogue above had gone on like this after `APPROVE`:

    > LATE R6
    OK
    > MEASURE R6 484 494
    OK R6 measured 484x494
    > PLAN
    GROUP 1 LENGTH +3.2% WIDTH +1.1% ROLLS 3
    ROLL R1 FINISHES 1041.1 BY 420.4
    ROLL R2 FINISHES 1037.9 BY 419.5
    ROLL R6 FINISHES 1038.9 BY 419.5 DELIVERY 2
    GROUP 2 LENGTH +5.8% WIDTH +1.9% ROLLS 2
    ROLL R3 FINISHES 1038.7 BY 419.4
    ROLL R4 FINISHES 1040.9..1042 BY 420.3
    EXCEPTION R5 no_group LENGTH +18.9% WIDTH +2.4%
    OK PROPOSED LOT PO-881 RECIPE taş-60 GROUPS 2 EXCEPTIONS 1

Approved groups and lines stay as they are. A late roll joins the closest approved group that suits it, and the others get new groups if the lot's limit leaves any. `APPROVE` then approves the whole sheet under a new number, and more rolls may follow. The first approval is delivery 1, and the line of each later roll ends with its delivery.

## New terms for an approved lot
`TERMS` also works on an approved lot, say to allow another group for late rolls, or when the customer revises a size. The lot keeps its approval and its tests, and the next `PLAN` places the late rolls by the new terms.

Approved lines stay as they are, so each gives its prediction for the sizes that it was approved under. If an approved delivery was for other sizes or tolerances than the lot has now, the sheet from `PLAN`, `APPROVE` and `SHEET` begins with the sizes to cut, and then a line for each such delivery:

    CUT TO LENGTH 1000-10+10 WIDTH 420-5+5
    DELIVERY 1 WAS FOR LENGTH 1040-10+10 WIDTH 420-5+5

Apply each enlargement to the `CUT TO` sizes from then on, since a late roll isn't checked against the old ones.

`TERMS` gets `ERR approved` if its limit is below the number of approved groups, or if a grouped or `no_group` roll would finish outside the new tolerances, with the sheet's enlargement on the new size. Those terms take a `WITHDRAW` first. The reply gives its reasons, as here for the lot of the first dialogue:

    > TERMS LENGTH 1040-1+1 WIDTH 420-5+5 GROUPS 1
    NEEDS GROUPS 2
    MISFIT R1 FINISHES 1041.1 BY 420.4
    MISFIT R2 FINISHES 1037.9 BY 419.5
    MISFIT R3 FINISHES 1038.7 BY 419.4
    MISFIT R4 FINISHES 1040.9..1042 BY 420.3
    MISFIT R5 FINISHES 1038.7..1041.2 BY 419.8
    ERR approved the approved sheet stands in the way, so these terms take a WITHDRAW first

`NEEDS GROUPS` is there if the limit is too low. Each roll that stands in the way has a `MISFIT` line, in the sheet's order, with its sizes under the refused terms. They're rounded and the check isn't, so a roll that only just misses may seem to be on the limit.

Earlier releases didn't check `no_group` rolls, so a lot that took new sizes then may have such a line with a wrong enlargement. To find out, send the lot's own terms again, and look for a `MISFIT`.

## Commands
A reply is any number of detail lines, and then one line that begins with `OK`, or with `ERR`, a word and some advice. A refused request changes no lot, apart from `ERR maybe_saved`. Lengths are in millimeters, with one decimal at most, after a point or a comma. Commands may be in either case, but names are case-sensitive.

A refused `NEW` or `USE` ends your choice of lot, with its recipe and plan. So does any line that gets `ERR unknown_command`, unless it's blank. If the lot that you chose is deleted, you're answered as if its name were still free until your choice ends, even by `DELETE`, and even if someone has made another lot of that name. Only `LOTS` shows that one.

| Command | What it does |
|-|-|
| `LOGIN token` | Has to come first, or the connection is closed. |
| `NEW lot RECIPE name SQUARE mm LENGTH size WIDTH size GROUPS most` | Creates a lot and chooses it. `SQUARE` is the marked side before washing. The size `1040-10+15` allows 1030 to 1055. |
| `USE lot`, `RECIPE name` | Choose a lot, and say which wash your squares had. Readings are taken only while that's the lot's recipe. |
| `ROLLS roll...`, `DROP roll` | Add rolls to the lot, or take one out of it. That can move the median or leave none, so the reply to `DROP` or `ASIDE` may ask for other rolls to be repeated. |
| `LATE roll...` | Adds rolls to an approved lot. Only those can then be measured, retested, set aside or dropped. The lot's line ends with their count, as in `LATE 5`. |
| `MEASURE roll length width` | Gives a washed square's sides. The reply may ask for this roll or earlier ones to be repeated. If the last reading leaves under three rolls to compare, every square has to be read twice. |
| `REPEAT roll number length width` | Gives the second or third reading, when asked. |
| `RETEST roll`, `ASIDE roll` | Discard a roll's readings, to start again or to put it on the exception list. |
| `STATUS` | Lists each roll and its readings. |
| `TERMS LENGTH size WIDTH size GROUPS most` | Changes the sizes or the limit on groups, and keeps the tests and any approval. |
| `PLAN` | Proposes groups, or lists the readings that are still needed. |
| `APPROVE` | Approves the plan that you were last shown, unless the lot is no longer as it was then, or anyone has approved it since. The lot is then locked, apart from late rolls and `TERMS`. |
| `SHEET` | Prints the approved groups and exceptions. Check it before cutting, since nobody is told of a withdrawal. |
| `WITHDRAW` | Withdraws the approval of every delivery, and keeps the tests. No roll is then late, and every reading is checked again before a plan. |
| `CHANGE RECIPE name` | Changes this lot's wash, withdraws the approval and **discards the tests**. Naming the recipe that it already has changes nothing, and gets `OK UNCHANGED`. |
| `LOTS [after]`, `DELETE lot` | List the lots, 100 at a time, or delete one that isn't approved. |
| `HELP`, `QUIT` | List the commands, or end the dialogue. |

A finished size is predicted as `size × (1 + enlargement) × washed side ÷ square`, and enlargements go in steps of 0.1%. A roll that was measured again has to fit by each of the readings that agree. NOTES.md says when a reading is doubted.

A square whose length and width seem to have been swapped gets `REPEAT roll 2 sideways`. **This misses slips in cloth that shrinks about equally both ways,** since the square's two sides have to differ by over 1% of the marked side, and so do the median's. It also goes by the lot's median, so it misses a lot whose squares were all read sideways.

| Exception | Why the roll needs separate treatment |
|-|-|
| `no_group` | No group's pattern suited it when it was planned. The line gives an enlargement that would. |
| `no_pattern` | The tolerances are too tight for any enlargement to suit its readings. |
| `erratic` | No two of its three readings agree. |
| `set_aside` | A technician set it aside. |
| `late` | It came after the latest approval, so don't cut it yet. |

The desk holds 10,000 lots of up to 1,000 rolls, and a line may have 4,096 bytes.

A small lot gets the best plan that there is, with the fewest exceptions and then the fewest groups. **A large lot's plan isn't always the best, and the reply doesn't say when.** From about 100 scattered rolls up, there can be too many groupings to try them all, and the desk gives the best that it finds in a fixed amount of work. That takes under a second for 1,000 rolls, and the same lot always gets the same plan. Of 80 lots of 100 to 1,000 rolls, a much longer search improved on one, by one roll.

## What's proved
These rules are about a lot and its sheet. That a command is read correctly, and asks for the right change to the chosen lot, is only tested, as the next section says. The proofs trust the store to keep what it's given, and don't cover a request that panics or runs out of memory.

**The printed sheet.** These hold for the text of a sheet from `PLAN`, `APPROVE` or `SHEET`, above its last line. A line goes by the terms that its roll was planned under, so after `TERMS` an approved line may show sizes that the lot no longer allows.
- A sheet begins with `CUT TO` and the lot's sizes exactly if one of its deliveries goes by other sizes. Each such delivery, and no other, then has a `WAS FOR` line with its own, in order.
- Every roll on a `ROLL` line has a test that's beyond doubt. With the enlargement in the `GROUP` line above it, it's predicted to finish within tolerance in both length and width, with no rounding.
- The sizes on its line are those predictions, to the nearest tenth, and are within tolerance too.
- Each roll of the lot is on exactly one `ROLL` or `EXCEPTION` line, and no other roll is on one.
- The enlargement on a `no_group` line suits its roll. Every other exception's reason is true.
- An approved sheet has no `ROLL` line for a late roll until that roll is approved too.
- A roll's line ends with its delivery, unless that's the first or the line says `late`.

**The plan.** These hold for the groups and exceptions that the desk works out. That it prints those same groups, with the right numbers and in the same order, is only tested.
- A roll is planned as an exception only if none of that plan's enlargements suits it. That the plan has good groups, or any at all, is only tested.
- A late roll that an approved group suits joins the closest such group, or the first of those that are equally close.
- Each new group's enlargement is the middle of what its rolls allow, in both length and width, or the lower step if the middle falls between two.
- A plan never has more groups than the lot's limit.
- Moving the enlargements to their middles adds no group and no exception. The extra search that a large lot gets adds no exception either.
- The search for groups, and for their middles, always comes to an end.

**Approval.**
- `APPROVE` saves the plan that `PLAN` printed, and the saved plan prints as the same text, above the last line, while the lot has the same terms.
- A plan is refused exactly if the lot is gone, has nothing left to approve, needs another reading, or has changed since the plan was made. That's apart from a failure to save. The checks for whether a lot has changed, and whether it has late rolls to approve, are only tested.
- Once an approval is withdrawn, no plan from before that can be approved.
- While a lot stays approved, its sheet is only added to, apart from the `late` exceptions. Each group keeps its place, its enlargement and its rolls, and each exception keeps its reason. That their lines keep their wording is only tested.
- A saved approval fixes each roll's group, each exception, and their order. So a later release can't regroup it and still be proved, unless it changes the claims or the definitions that they use.

**Terms.**
- Setting a lot's terms changes nothing else, so it withdraws no approval and discards no test. That the `TERMS` command does just this is only tested.
- A lot refuses new terms exactly if it's approved, and has more groups than they allow or a grouped or `no_group` roll that would finish outside their tolerances.
- The reasons that the desk works out for that refusal have exactly those rolls, and the number of groups just if the limit is below it. That the reply prints them, in the sheet's order and with the right sizes, is only tested.
- Each roll that a plan newly puts in a group is within the tolerances that the lot has then.
- A plan is approved only while the lot has the terms that it was made for, and the approval saves those.

**Doubt.** These are about rolls that aren't approved yet, though the median is the whole lot's.
- A first reading that shrank by over 15% or grew by over 2% is doubted.
- After each reading, `DROP` or `ASIDE`, a roll that was read just once is doubted if it's over 3 points of shrinkage from the median, or looks sideways beside it. It's also doubted if the lot has no median, and no roll is waiting for a reading.
- A reading raises no doubts but those above, unless it's a repeat that disagrees.
- No roll is newly planned or approved on one reading that's so far from the median, looks sideways, or has no median to check it by. That holds after a withdrawal too, and in a lot that an earlier release saved.
- A plan uses a doubted reading only if another agrees with it, to within 0.4% of the square's side. A roll is erratic only if no two of its three readings agree.
- A lot takes any reading that it's waiting for, unless that's impossible or the save fails. It never takes one that's given for another recipe.

**Saved lots.** These are proved for every command, and each save checks them too.
- An approved lot can't be deleted or replaced. While it stays approved, it keeps its recipe and each approval with its terms, and each approved roll keeps its test, its delivery and its place in the order.
- A lot that loses its approval keeps every roll, and starts again with no late roll and no later delivery. Unless its recipe changed, it keeps the approved rolls' tests. That it keeps the late rolls' tests is only tested, and so is that only `WITHDRAW` and `CHANGE RECIPE` withdraw an approval.
- Whatever changes a lot's recipe leaves it with no approval and no tests.

**The right lot.** Each new lot gets a hidden serial number that no earlier lot has had, and keeps it. A change that's meant for one lot changes no other, even one that has taken its name. That it's meant for the lot that you chose is proved for `APPROVE`, and otherwise only tested.

## What's only tested
- That the wording and rounding of an approved sheet stay as they were in the first releases, with its groups' numbers and its last line. A plain model prints generated approvals, and has to match to the byte. It then adds drawn deliveries to them, with and without changes of terms, where the rolls that no approved group suits have to get the plan of a lot of their own. It also gives the reasons for each refusal of terms.
- That a lot which an earlier release saved is read as it was, with its terms given to each of its approvals.
- Reading requests, and wording the other replies, including which repeats they ask for.
- That only `APPROVE` ends a roll's lateness while the lot stays approved, and which edits an approved lot refuses.
- That `TERMS`, `ROLLS`, `LATE`, `DROP`, `ASIDE`, `RETEST`, `WITHDRAW` and `DELETE` make the change that was asked for, and that a reading or a change of recipe is then saved in the chosen lot.
- That a connection keeps track of its lot and its recipe, keeps the plan that it was shown until `APPROVE`, and sends the sheet of the lot that it chose. That includes what a slip or a deletion ends, and when the reply is `OK UNCHANGED`. Drawn dialogues of two technicians are compared with a plain model.
- That `PLAN` is refused while a roll is waiting for a reading, and which readings are refused as impossible.
- That the search finds the fewest exceptions and then the fewest groups. It's compared with trying every grouping on small lots. Large ones are compared with groupings that are known to work, and have to get the same plan twice. How long it takes was only measured.
- That a plan seldom has to hold a roll away from its closest group. NOTES.md says when it may.
- Signing in, technicians who act at once, and that confirmed changes survive a crash or a power failure. A reading, a first and a later approval, a change of terms and a change of recipe are each tried with a fault at every write.
