# Reviews
The owner has settled every question below. The desk now names a sheet's sizes, doubts a sideways square, checks `no_group` enlargements against new terms, says why it refuses terms, and warns that CHANGE RECIPE discards the tests. The rest stay as the desk works today.

## 2027-01-09, at 501f48e
**No bug found.** All of this was tried on the built server.
- 412 drawn dialogues of two technicians, with 8,448 plans, late rolls and changes of terms. Doubts, sheets and refusals matched a separate model in exact fractions, and no plan could be bettered by trying every grouping.
- 514 scattered lots of 30 to 1,000 rolls. Each got the same number of groups and exceptions with its rolls shuffled and its sides swapped. The slowest PLAN took 1.6 s, on a busy machine.
- The limits: 1,000 deliveries with the longest names, 10,000 lots of 1,000 unmeasured rolls (1.1 GB of memory), the longest line, and the smallest and largest sizes.
- Strangers, odd text and numbers, a line cut short, 2,500 lines sent at once, a client that stops reading, and 600 races with APPROVE.
- 25 kills while busy, data from three earlier releases, files cut short, and a second server on the same folder, directly and through a link.

### For the owner to decide
Each of these could hurt a user, though most are deliberate. The worst come first. Lot A is made with `RECIPE taş SQUARE 500 LENGTH 1040-10+10 WIDTH 420-5+5 GROUPS 2`, and approved with R1 485x495, R2 484x495 and R3 473x495.

1. **A sheet doesn't say which size it's for.** After `TERMS LENGTH 1060-10+10 …` on lot A, SHEET is the same to the byte, with `R1 FINISHES 1041.1`, though the lot now allows 1050 to 1070. After `TERMS LENGTH 1000-10+10 …`, late R4 489.3x495 joins group 1 and `FINISHES 1009.9`. On the pattern that group 1 already has, it would finish at 1050.3, which neither size allows. Should a sheet give its sizes, or a new size get new groups?
2. **An altered wash can keep its approvals.** `CHANGE RECIPE taş` on lot A gets `OK UNCHANGED`. A new name withdraws that lot's approval alone, and another lot of `taş` still prints its sheet. Should one command withdraw every approval for a recipe?
3. **One slip discards a lot's tests for good.** `CHANGE RECIPE Taş` on lot A gets `OK WITHDRAWN 1`, and after `CHANGE RECIPE taş` every roll is untested. Should it ask first, or keep the old tests?
4. **Revised measurements are often refused, and the advice doesn't say why.** Of 200 drawn and approved lots of 15 rolls and up to 4 groups at 1040-10+10, TERMS got `ERR approved` on 24 for 1060-10+10, on 60 for 1100-10+10, and on all for 1040-5+5. That keeps rule 1, but the ticket asked for `OK`. The reply names no roll, and points to WITHDRAW, which loses the enlargements that are being cut. Should it name the rolls, or should new terms bind only late rolls?
5. **An old approval may rest on a slip, with no warning.** The release at 8d903dd approved a lot of just R1 485x495 and R2 458x495, each read once. Today's SHEET still gives R2 +9.2%, though after WITHDRAW, PLAN asks for both again. Should SHEET warn of that?
6. **An approved exception can't gain from new terms.** With `GROUPS 1`, lot A's R3 is `no_group`. After TERMS with `GROUPS 2`, PLAN, `DROP R3` and `LATE R3` are all refused. Likewise `no_pattern` stays on a sheet after the tolerances are widened enough. Should an exception be able to come back as a late roll?
7. **Nobody is told of a withdrawal, and WITHDRAW takes whichever approval stands.** If Emre withdraws lot A and approves it again, Ayşe's WITHDRAW takes his approval, which she never saw. Should WITHDRAW name the approval's number?
8. **Mishandled files can bring a withdrawn approval back.** This is the store's doing. After `CHANGE RECIPE x` on lot A, a kill, and 40 bytes cut from the end of the journal's text, the server started with A approved, and said only in its log that it had dropped a torn line. After a clean stop, it refuses such a file. Also, when the data folder was swapped for a copy under a running server, the next change got `OK` but wasn't in the copy, and later ones got `ERR not_saved`. Should the README say how to back up and restore?

## 2027-01-09, at a835212
**No bug found.** This looked where the review above didn't, again on the built server.
- Plans against a separate search, with up to 12 groups. It bettered none of 5,224 lots of 25 to 95 rolls. It saved one or two rolls in 9 of 385 lots of 100 to 1,000, which is the limit that README.md gives.
- 4,024 lots of up to 1,000 rolls, each built from a known grouping. None got more exceptions than that grouping leaves.
- 189 lots of 1,000 rolls that lie in rings, lines, crosses and clouds, with tolerances of 0.5 to 200 mm. Every roll was in its closest group. The slowest PLAN took 1.05 s, and three took just over the second that README.md gives.
- One data folder taken through all six earlier releases in turn, and each release's data opened directly. Every approved sheet was the same to the byte, and then took TERMS and a late delivery. Each earlier release refuses to start on today's data, and leaves it unharmed.
- Writes that fail and then work again, and a full memory. Each refused change got `ERR not_saved`, and a restart after the failed writes showed the same lots. With memory full, CHANGE RECIPE and DELETE still worked.
- 60 large PLANs at once, which all gave the same plan, though a STATUS and a new sign-in then took up to 8 s together. Also 20 sent in one write by a client that then closes its side, a shutdown between PLAN and APPROVE, and two minutes' silence in the middle of a line.
- Every byte at ten places in a request, CRLF, rolls named `OK` and `ERR`, odd `TOKENS`, and three pages of LOTS with Turkish names.

### For the owner to decide
These follow the rules as they're written, but could hurt a user. The worst come first. Each lot has lot A's terms and square, unless it says otherwise.

1. **A square that's read sideways gets its own pattern, with no repeat.** With R1 485x495, R2 484x495 and R3 486x495, R4 was typed as 495x485. That's 2 points from the median, so it isn't doubted, and PLAN gives it a group of its own at +1.0% by +3.1%. If it's really 485x495, its jeans finish at 1018.9 by 428.7, and both are out of tolerance. Should a roll that's alone in its group be read twice?
2. **A slip in SQUARE isn't noticed, and can't be mended.** With `SQUARE 490` for 500, those first three rolls get +1.0% by -1.0%, and finish about 20 mm short. The sheet doesn't give the square, and no command changes it, so the lot has to be deleted and every reading typed again. Should the sheet show it, and should an unapproved lot take a new one?
3. **TERMS doesn't check a `no_group` enlargement.** With `GROUPS 1`, R1 and R2 at 485x495 and R3 473x495, the approved sheet gives R3 +5.7%. `TERMS LENGTH 1040-0+20 …` gets `OK`, and the line stays, though R3 would finish at 1039.9, which is now too short. A grouped roll would have had those terms refused. Should an exception too?
4. **One roll can be on two approved sheets.** Lots that each have an R1 are all approved, with different enlargements for it, and one lot can have both R1 and r1. That's right if names start afresh in each lot. If they're the mill's numbers, should the desk warn of one that it has already?
