# Reviews

## 2027-01-09, at 501f48e
**No bug found.** All of this was tried on the built server.
- 412 drawn dialogues of two technicians, with 8,448 plans, late rolls and changes of terms. Doubts, sheets and refusals matched a separate model in exact fractions, and no plan could be bettered by trying every grouping.
- 514 scattered lots of 30 to 1,000 rolls. Each got the same number of groups and exceptions with its rolls shuffled and its sides swapped. The slowest PLAN took 1.6 s, on a busy machine.
- The limits: 1,000 deliveries with the longest names, 10,000 lots of 1,000 unmeasured rolls (1.1 GB of memory), the longest line, and the smallest and largest sizes.
- Strangers, odd text and numbers, a line cut short, 2,500 lines sent at once, a client that stops reading, and 600 races with APPROVE.
- 25 kills while busy, data from three earlier releases, files cut short, and a second server on the same folder, directly and through a link.

### For the owner to decide
Each of these could hurt a user, though most are deliberate. The worst come first. Lot A is made with `RECIPE taş SQUARE 500 LENGTH 1040-10+10 WIDTH 420-5+5 GROUPS 2`, and approved with R1 485x495, R2 484x495 and R3 473x495.

1. **A sheet doesn't say which size it's for.** After `TERMS LENGTH 1060-10+10 …` on lot A, SHEET is the same to the byte, with `R1 FINISHES 1041.1`, though the lot now allows 1050 to 1070. After `TERMS LENGTH 1000-10+10 …`, late R4 489.3x495 joins group 1 and `FINISHES 1009.9`. On the pattern that group 1 already has, it would finish at 1050.3, which neither size allows. Should a sheet give its sizes, or a new size get new groups?
2. **An altered wash can keep its approvals.** `CHANGE RECIPE taş` on lot A gets `OK UNCHANGED`. A new name withdraws that lot's approval alone, and another lot of `taş` still prints its sheet. Should one command withdraw every approval for a recipe?
3. **One slip discards a lot's tests for good.** `CHANGE RECIPE Taş` on lot A gets `OK WITHDRAWN 1`, and after `CHANGE RECIPE taş` every roll is untested. Should it ask first, or keep the old tests?
4. **Revised measurements are often refused, and the advice doesn't say why.** Of 200 drawn and approved lots of 15 rolls and up to 4 groups at 1040-10+10, TERMS got `ERR approved` on 24 for 1060-10+10, on 60 for 1100-10+10, and on all for 1040-5+5. That keeps rule 1, but the ticket asked for `OK`. The reply names no roll, and points to WITHDRAW, which loses the enlargements that are being cut. Should it name the rolls, or should new terms bind only late rolls?
5. **An old approval may rest on a slip, with no warning.** The release at 8d903dd approved a lot of just R1 485x495 and R2 458x495, each read once. Today's SHEET still gives R2 +9.2%, though after WITHDRAW, PLAN asks for both again. Should SHEET warn of that?
6. **An approved exception can't gain from new terms.** With `GROUPS 1`, lot A's R3 is `no_group`. After TERMS with `GROUPS 2`, PLAN, `DROP R3` and `LATE R3` are all refused. Likewise `no_pattern` stays on a sheet after the tolerances are widened enough. Should an exception be able to come back as a late roll?
7. **Nobody is told of a withdrawal, and WITHDRAW takes whichever approval stands.** If Emre withdraws lot A and approves it again, Ayşe's WITHDRAW takes his approval, which she never saw. Should WITHDRAW name the approval's number?
8. **Mishandled files can bring a withdrawn approval back.** This is the store's doing. After `CHANGE RECIPE x` on lot A, a kill, and 40 bytes cut from the end of the journal's text, the server started with A approved, and said only in its log that it had dropped a torn line. After a clean stop, it refuses such a file. Also, when the data folder was swapped for a copy under a running server, the next change got `OK` but wasn't in the copy, and later ones got `ERR not_saved`. Should the README say how to back up and restore?
