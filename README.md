# Denim Shrinkage Grouping Desk
Rolls of denim shrink differently, so a laundry washes a marked square from each roll before any jeans are cut. This desk is a TCP server that turns those test washes into cutting instructions.

A technician enters the rolls of one order, which is called a *lot*, and then the length and width of each washed square. The desk asks for a doubtful square to be measured again. It then sorts the rolls into a few groups, and gives each group one *enlargement*, which says how much larger to cut the pattern so that the washed jeans are within the customer's tolerances. A roll that fits no group goes on a list of exceptions. Once the technician approves that plan, it becomes the *sheet* that the cutting room works from.

## From the build to an approved sheet
Paste these commands into one `bash` shell, in the project's folder. Each block is followed by what it prints, apart from the messages of the build and the server's log.

First build the desk, start it on an empty folder, and sign in. The function `ask` sends one request and prints the reply.

```bash
stet build
TOKEN=$(python3 -c 'import secrets; print(secrets.token_hex(16))')
TOKENS=ayse:$TOKEN tmp/main --listen 127.0.0.1:7400 --data "$(mktemp -d)" &
DESK=$!
for try in {1..100}; do exec 3<>/dev/tcp/127.0.0.1/7400 && break; sleep 0.1; done 2>/dev/null

reply() { while read -r line <&3; do echo "$line"; [[ $line =~ ^(OK|ERR) ]] && break; done; }
ask() { echo "$*" >&3; reply; }
reply
ask LOGIN $TOKEN
```
```text
listening on 127.0.0.1:7400
OK denim desk, please LOGIN
OK hello ayse
```

Make a lot, and measure its rolls. Its squares were marked at 500 mm, and its jeans have to finish within 10 mm of 1040 in length, and within 5 mm of 420 in width.

```bash
ask NEW PO-881 RECIPE taş-60 SQUARE 500 LENGTH 1040-10+10 WIDTH 420-5+5 GROUPS 2
ask ROLLS R1 R2 R3 R4 R5
ask MEASURE R1 485 495
ask MEASURE R2 483,5 494
ask MEASURE R3 472 490
```
```text
OK LOT PO-881 RECIPE taş-60 SQUARE 500 LENGTH 1040-10+10 WIDTH 420-5+5 GROUPS 2 ROLLS 0
OK
OK R1 measured 485x495
OK R2 measured 483.5x494
OK R3 measured 472x490
```

The desk doubts the last two squares, and asks for each until two of its readings agree. R4's first reading was a typing slip, but R5 really did shrink that much.

```bash
ask MEASURE R4 437 491
ask REPEAT R4 2 473 491
ask REPEAT R4 3 473.5 491
ask MEASURE R5 420 488
ask REPEAT R5 2 421 488
```
```text
REPEAT R4 2 outlier
OK R4 doubted 437x491
REPEAT R4 3 disagrees
OK R4 disputed 437x491 473x491
OK R4 confirmed 473x491 473.5x491
REPEAT R5 2 unusual
OK R5 doubted 420x488
OK R5 confirmed 420x488 421x488
```

Look at the plan, and approve it. The approval has the time at which you gave it, and `SHEET` prints it again whenever it's needed.

```bash
ask PLAN
ask APPROVE
```
```text
GROUP 1 LENGTH +3.2% WIDTH +1.1% ROLLS 2
ROLL R1 FINISHES 1041.1 BY 420.4
ROLL R2 FINISHES 1037.9 BY 419.5
GROUP 2 LENGTH +5.8% WIDTH +1.9% ROLLS 2
ROLL R3 FINISHES 1038.7 BY 419.4
ROLL R4 FINISHES 1040.9..1042 BY 420.3
EXCEPTION R5 no_group LENGTH +18.9% WIDTH +2.4%
OK PROPOSED LOT PO-881 RECIPE taş-60 GROUPS 2 EXCEPTIONS 1
GROUP 1 LENGTH +3.2% WIDTH +1.1% ROLLS 2
ROLL R1 FINISHES 1041.1 BY 420.4
ROLL R2 FINISHES 1037.9 BY 419.5
GROUP 2 LENGTH +5.8% WIDTH +1.9% ROLLS 2
ROLL R3 FINISHES 1038.7 BY 419.4
ROLL R4 FINISHES 1040.9..1042 BY 420.3
EXCEPTION R5 no_group LENGTH +18.9% WIDTH +2.4%
OK APPROVED 1 BY ayse AT 2027-01-09T10:00:36.685Z LOT PO-881 RECIPE taş-60 GROUPS 2 EXCEPTIONS 1
```

So R1 and R2 are cut 3.2% longer and 1.1% wider than the finished size, R3 and R4 share another pattern, and R5 needs one of its own. That's the desk's main job. Stop it with `kill $DESK`, or go on to see what can happen after an approval.

### Late rolls
Rolls that arrive after an approval are added with `LATE`, and measured as usual. Until they're approved, `SHEET` gives the standing approval, with `EXCEPTION roll late` for each.

```bash
ask LATE R6
ask MEASURE R6 484 494
ask PLAN
```
```text
OK
OK R6 measured 484x494
GROUP 1 LENGTH +3.2% WIDTH +1.1% ROLLS 3
ROLL R1 FINISHES 1041.1 BY 420.4
ROLL R2 FINISHES 1037.9 BY 419.5
ROLL R6 FINISHES 1038.9 BY 419.5 DELIVERY 2
GROUP 2 LENGTH +5.8% WIDTH +1.9% ROLLS 2
ROLL R3 FINISHES 1038.7 BY 419.4
ROLL R4 FINISHES 1040.9..1042 BY 420.3
EXCEPTION R5 no_group LENGTH +18.9% WIDTH +2.4%
OK PROPOSED LOT PO-881 RECIPE taş-60 GROUPS 2 EXCEPTIONS 1
```

Approved groups and lines stay as they are. A late roll joins the closest approved group that suits it, even if a new one would be closer. The others are planned as a lot of their own, within the groups that the limit leaves. `APPROVE` would now approve the whole sheet under a new number, and more rolls may follow. The first approval is delivery 1, and the line of each later roll ends with its delivery.

### New terms
A lot's *terms* are its sizes, with their tolerances, and its limit on groups. `TERMS` changes them, say to allow another group for late rolls, or when the customer revises a size. The lot keeps its approval and its tests, and the next `PLAN` places the late rolls by the new terms.

New terms are refused if their limit is below the number of approved groups, or if a grouped or `no_group` roll would finish outside the new tolerances, with the sheet's enlargement on the new size. So a larger size with the same tolerances is refused if a roll was already at their edge. Such terms take a `WITHDRAW` first.

```bash
ask TERMS LENGTH 1040-1+1 WIDTH 420-5+5 GROUPS 1
```
```text
NEEDS GROUPS 2
MISFIT R1 FINISHES 1041.1 BY 420.4
MISFIT R2 FINISHES 1037.9 BY 419.5
MISFIT R3 FINISHES 1038.7 BY 419.4
MISFIT R4 FINISHES 1040.9..1042 BY 420.3
MISFIT R5 FINISHES 1038.7..1041.2 BY 419.8
ERR approved the approved sheet stands in the way, so these terms take a WITHDRAW first
```

`NEEDS GROUPS` is there if the limit is too low. Each roll that stands in the way has a `MISFIT` line, in the sheet's order, with its sizes under the refused terms.

When new terms are taken, each approved line still gives its prediction for the sizes that it was approved under. If those differ from the lot's, the sheet begins with the sizes to cut, and a line for each such delivery. Apply each enlargement to the `CUT TO` sizes from then on, since a late roll isn't checked against the old ones.

```bash
ask TERMS LENGTH 1000-10+10 WIDTH 420-5+5 GROUPS 2
ask SHEET
```
```text
OK
CUT TO LENGTH 1000-10+10 WIDTH 420-5+5
DELIVERY 1 WAS FOR LENGTH 1040-10+10 WIDTH 420-5+5
GROUP 1 LENGTH +3.2% WIDTH +1.1% ROLLS 2
ROLL R1 FINISHES 1041.1 BY 420.4
ROLL R2 FINISHES 1037.9 BY 419.5
GROUP 2 LENGTH +5.8% WIDTH +1.9% ROLLS 2
ROLL R3 FINISHES 1038.7 BY 419.4
ROLL R4 FINISHES 1040.9..1042 BY 420.3
EXCEPTION R5 no_group LENGTH +18.9% WIDTH +2.4%
EXCEPTION R6 late
OK APPROVED 1 BY ayse AT 2027-01-09T10:00:36.685Z LOT PO-881 RECIPE taş-60 GROUPS 2 EXCEPTIONS 2
```

### A new wash
Changing the recipe withdraws the approval and discards the lot's tests. This last block also stops the desk.

```bash
ask CHANGE RECIPE enzim-45
ask SHEET
ask QUIT
kill $DESK
```
```text
OK WITHDRAWN 1
ERR not_approved the lot has no approval, so don't cut it
OK goodbye
```

## Running a real desk
Start the server as above, but give `--data` a folder that you'll keep, since the lots are saved there. `TOKENS` has a `name:token` pair for each technician, with commas between them. Technicians can connect with any line-based client, such as `nc 127.0.0.1 7400`, and type the words that follow `ask`.

## Commands
A reply is any number of detail lines, and then one line that begins with `OK`, or with `ERR`, a word and some advice. A refused request changes no lot, apart from `ERR maybe_saved`. Lengths are in millimeters, with one decimal at most, after a point or a comma. Commands may be in either case, but names are case-sensitive.

| Command | What it does |
|-|-|
| `LOGIN token` | Signs you in. It has to come first, or the connection is closed. |
| `NEW lot RECIPE name SQUARE mm LENGTH size WIDTH size GROUPS most` | Creates a lot and chooses it. `SQUARE` is the marked side before washing. The size `1040-10+15` allows 1030 to 1055. `GROUPS` is the most groups that a plan may have, from 1 to 12. |
| `USE lot`, `RECIPE name` | Choose a lot, and say which wash your squares had. Readings are taken only while that's the lot's recipe. |
| `ROLLS roll...`, `DROP roll` | Add rolls to the lot, or take one out of it. That can move the median or leave none, so the reply to `DROP` or `ASIDE` may ask for other rolls to be repeated. |
| `LATE roll...` | Adds rolls to an approved lot. Only those can then be measured, retested, set aside or dropped. The lot's line ends with their count, as in `LATE 5`. |
| `MEASURE roll length width` | Gives a washed square's sides. The reply may ask for this roll or earlier ones to be repeated. If the last reading leaves under three rolls to compare, every square has to be read twice. |
| `REPEAT roll number length width` | Gives the second or third reading, when asked. |
| `RETEST roll`, `ASIDE roll` | Discard a roll's readings, to start again or to put it on the exception list. |
| `STATUS` | Lists each roll and its readings. |
| `TERMS LENGTH size WIDTH size GROUPS most` | Changes the sizes or the limit on groups, and keeps the tests and any approval. |
| `PLAN` | Proposes groups, or lists the readings that are still needed. |
| `APPROVE` | Approves the plan that you were last shown, unless the lot is no longer as it was then, or anyone has approved it since. The lot is then locked, apart from late rolls and `TERMS`. |
| `SHEET` | Prints the approved groups and exceptions. |
| `WITHDRAW` | Withdraws the approval of every delivery, and keeps the tests. No roll is then late, and every reading is checked again before a plan. |
| `CHANGE RECIPE name` | Changes this lot's wash, withdraws the approval and **discards the tests**. Naming the recipe that it already has changes nothing, and gets `OK UNCHANGED`. |
| `LOTS [after]`, `DELETE lot` | List the lots, 100 at a time, or delete one that isn't approved. |
| `HELP`, `QUIT` | List the commands, or end the dialogue. |

A refused `NEW` or `USE` ends your choice of lot, with its recipe and plan. So does any line that gets `ERR unknown_command`, unless it's blank. If the lot that you chose is deleted, you're answered as if its name were still free until your choice ends, even by `DELETE`, and even if someone has made another lot of that name. Only `LOTS` shows that one.

### When a reading is doubted
After each reading, `DROP` or `ASIDE`, the rolls that were read just once and aren't approved yet are compared with the median of the whole lot. A request for a repeat gives one of these reasons.

| Reason | Why the desk asks |
|-|-|
| `unusual` | The square shrank by over 15% or grew by over 2%. |
| `outlier` | It's over 3 points of shrinkage from the median. |
| `sideways` | Its length and width seem to have been swapped. One is longer by over 1% of the marked side, while in the median the other is longer by over 1%. |
| `unchecked` | The lot has under three rolls to compare, and isn't waiting for any other reading. |
| `disagrees` | The first two readings differ by over 0.4% of the marked side, which is 2 mm in 500. |

### How rolls are grouped
A finished size is predicted as `size × (1 + enlargement) × washed side ÷ square`, and enlargements go in steps of 0.1%. A roll that was measured again has to fit by each of the readings that agree. The desk looks for the plan with the fewest exceptions, and then the fewest groups, so a group may have just one roll. The same lot always gets the same plan.

| Exception | Why the roll needs separate treatment |
|-|-|
| `no_group` | No group's pattern suited it when it was planned. The line gives an enlargement that would. |
| `no_pattern` | The tolerances are too tight for any enlargement to suit its readings. |
| `erratic` | No two of its three readings agree. |
| `set_aside` | A technician set it aside. |
| `late` | It came after the latest approval, so don't cut it yet. |

## Limits
**Entering a lot**
- The desk can't check `SQUARE`, and no command changes it, so read it back in the reply to `NEW`.
- A roll's name belongs to one lot, and the desk doesn't compare lots. It won't notice one roll that's entered in two of them.
- The check for a sideways square misses slips in cloth that shrinks about equally both ways. It goes by the median, so it also misses a lot whose squares were all read sideways.
- The desk knows a wash only by its name, and `CHANGE RECIPE` covers just the chosen lot. So an altered wash needs a new name, on each lot that uses it. The discarded tests don't come back if the recipe does.
- The desk holds 10,000 lots of up to 1,000 rolls, and a line may have 4,096 bytes.

**Plans and sheets**
- A small lot gets the best plan that there is, but a large one may not, and the reply doesn't say when. From about 100 scattered rolls up, there can be too many groupings to try them all, and the desk gives the best that it finds in a fixed amount of work. Of 80 lots of 100 to 1,000 rolls, a much longer search improved on one, by one roll.
- `PLAN` may take two seconds for 1,000 rolls.
- `WITHDRAW` takes whichever approval stands, even one that a colleague gave after you last looked.
- Nobody is told of a withdrawal, so check `SHEET` before cutting.
- The sizes on a `MISFIT` line are rounded and the check isn't, so a roll that only just misses may seem to be on the limit.

**The server and its data**
- There's no encryption, so keep the server on a network that you trust.
- Stop the server before copying or restoring its data. A journal that's cut short after a kill can bring a withdrawn approval back.
- `SHEET` gives no warning if an earlier release approved a group that's off its middle, or a reading that would be doubted today. After `WITHDRAW`, `PLAN` goes by today's rules.
- Earlier releases didn't check `no_group` rolls against new terms, so a lot that took new sizes then may have such a line with a wrong enlargement. To find out, send the lot's own terms again, and look for a `MISFIT`.

## What's proved
The compiler proves the rules in this section. They're about a lot and the lines of its sheet above the last, and begin once a command has been read and has reached its lot. The proofs trust the store to keep what it's given, and don't cover a request that panics or runs out of memory.

The three rules of the brief, SPEC.md, come first.

1. **Every grouped roll is predicted to finish within tolerance.** On a sheet from `PLAN`, `APPROVE` or `SHEET`, each roll on a `ROLL` line has a test that's beyond doubt. The enlargement in the `GROUP` line above it puts it within tolerance in both length and width, with no rounding. A line goes by the terms that its roll was planned under.
2. **Each roll is listed exactly once.** Each roll of the lot is on exactly one `ROLL` or `EXCEPTION` line, and no other roll is on one.
3. **A change of recipe withdraws the approval.** Whatever changes a lot's recipe leaves it with no approval and no tests, and a lot never takes a reading that's given for another recipe.

**The rest of a sheet is true.** A roll's printed sizes are its predictions, to the nearest tenth. Each exception's reason is true, and the enlargement on a `no_group` line suits its roll. An approved sheet has no `ROLL` line for a late roll. A roll's line ends with its delivery, unless that's the first or the line says `late`. A sheet begins with `CUT TO` exactly if one of its deliveries was for other sizes, and then has a `WAS FOR` line for each of those.

**Doubtful readings are repeated.** A reading raises exactly the doubts in the table above. No roll is newly planned or approved on one reading that's an outlier, looks sideways or has no median to check it by, even after a withdrawal or in a lot that an earlier release saved. A plan uses a doubted reading only if another agrees with it, and a roll is erratic only if no two of its three readings agree.

**The plan that's worked out keeps the lot's terms.** It has no more groups than the limit, and each roll that it newly groups is within the tolerances that the lot has then. A roll is planned as an exception only if none of the plan's enlargements suits it. A late roll that an approved group suits joins the closest such group, or the first of those that are equally close. Each new group's enlargement is the middle of what its rolls allow, and planning always comes to an end.

**What's approved is what was shown.** `APPROVE` saves the plan that `PLAN` printed, for the lot that you chose, and only while that lot has the terms that the plan was made for. Once an approval is withdrawn, no plan from before that can be approved.

**What's approved stays.** An approved lot can't be deleted or replaced. While it stays approved, it keeps its recipe and its approved rolls' tests, and its sheet is only added to, apart from the `late` exceptions. Each group keeps its place, its enlargement and its rolls, and each exception keeps its reason. A lot that loses its approval keeps every roll, and unless its recipe changed, it keeps the approved rolls' tests.

**New terms are safe.** Setting a lot's terms changes nothing else. They're refused exactly if the lot is approved, and has more groups than they allow or a grouped or `no_group` roll that would finish outside their tolerances. The reasons that the desk works out have exactly those rolls.

**Lots aren't mixed up.** A change that's meant for one lot changes no other, even one that has taken its name.

`stet prove --list-claims` lists every claim as it's written.

## What's only tested
- **Commands.** Tests check that each request is read correctly, and makes the change that was asked for in the lot that you chose. That includes which edits an approved lot refuses, which readings are impossible, and that `PLAN` waits for every reading. Drawn dialogues of two technicians are compared with a plain model of how a connection keeps its lot, its recipe and its plan.
- **The quality of a plan.** No proof says that a plan has good groups, or any at all. On small lots, the search is compared with trying every grouping. Large ones are compared with groupings that are known to work, and have to get the same plan twice. Tests also show that a roll is seldom held away from its closest group, and NOTES.md says when it may be. How long a plan takes was only measured.
- **The wording of a sheet.** A plain model prints drawn approvals, deliveries and changes of terms, and the desk has to match it to the byte. That checks that the plan's groups are printed with the right numbers and in order, that approved lines keep their wording, and that the last line is right. It also checks the plan for late rolls that no approved group suits, and the printed `NEEDS GROUPS` and `MISFIT` lines.
- **The other replies.** Their wording is tested, along with which repeats they ask for.
- **Approving and withdrawing.** Tests check how the desk tells that a lot has changed since its plan, and whether it has late rolls to approve. They also check that only `WITHDRAW` and `CHANGE RECIPE` withdraw an approval, that `WITHDRAW` keeps the late rolls' tests, and that only `APPROVE` ends a roll's lateness while the lot stays approved.
- **Old data.** Lots that earlier releases saved have to be read as they were, with the lot's terms given to each approval that had none.
- **Crashes and colleagues.** Tests cover signing in, technicians who act at once, and that confirmed changes survive a crash or a power failure. A reading, a first and a later approval, a change of terms and a change of recipe are each tried with a fault at every write.

`stet test --thorough --scripts` runs all of these, and the example above.
