// Why a request was refused. The client gets "ERR", the case's name and its advice.
pub table Rejection | advice: Str {
  unknown_command   | "HELP lists the commands, and unless the line was blank, send USE again"
  usage             | "HELP shows the words that each command takes"
  bad_name          | "a name is up to 64 bytes of letters, digits and - _ . /"
  bad_length        | "a length is 0.1 to 5000 mm, with one decimal at most"
  bad_target        | "write a size as 1040-10+15, with tolerances smaller than the size"
  bad_groups        | "a lot may have 1 to 12 groups"
  lot_exists        | "a lot already has that name"
  too_many_lots     | "the desk is full, so DELETE a finished lot"
  login_first       | "begin with LOGIN and your token"
  wrong_token       | "nobody has that token"
  busy              | "try again later"
  too_long          | "the line is too long"
  not_saved         | "nothing was changed, so try again later"
  maybe_saved       | "the change may have been saved, so check before you send it again"
  no_such_lot       | "no lot has that name"
  no_lot_chosen     | "send NEW or USE first"
  roll_exists       | "a lot can have each roll only once"
  no_such_roll      | "the lot has no such roll, and ROLLS adds one"
  too_many_rolls    | "a lot may have 1000 rolls"
  not_utf8          | "send text as UTF-8"
  no_recipe_chosen  | "send RECIPE and the name of the wash that your squares had"
  wrong_recipe      | "the lot has another recipe, which STATUS shows, and CHANGE RECIPE discards the lot's tests"
  not_asked         | "the desk isn't waiting for that reading, and STATUS shows what it has"
  impossible        | "a washed side is half to one and a half times the square's, in mm"
  no_rolls          | "the lot has no rolls to plan for"
  unmeasured        | "measure the rolls that are listed, or set them ASIDE"
  approved          | "the lot is approved, so see its SHEET, send LATE to add rolls, or WITHDRAW to change it"
  not_approved      | "the lot has no approval, so don't cut it"
  no_plan           | "send PLAN first, and check what it proposes"
  plan_outdated     | "the lot has changed, so send PLAN again"
}

pub fn Rejection.line(self) -> Text { "ERR {@name} {@advice}" }

// TERMS gets the same word as any other change to an approved lot, but the usual advice wouldn't
// help.
pub const refused_terms_line: Text =
  "ERR approved the approved sheet stands in the way, so these terms take a WITHDRAW first"
