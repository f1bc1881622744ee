// The saved data.
import server/saved_state
import server/store
import ./lots { Approval, Lot }
import ./names { Name }
import ./plans { Plan }
import ./rejection { Rejection }

const max_lots = 10_000

pub type State {
  lots: store.Table<Name, Lot> = store.Table(max_rows: max_lots),
  approvals_given: Int = 0,
}

pub State is store.Tables

pub const database = saved_state.Database<State>.new()

pub State is saved_state.Stored {
  // These are proved for every command, and also run after every change, which isn't saved if it
  // breaks one. Lot's claims cover its own methods, and these also cover a lot that's replaced or
  // removed.
  fn rules(before: State, after: State, edit tx: saved_state.Tx) {
    approvals_hold =
      after.lots.all_changes(before.lots, (_, was, now) => respects_approval(was, now))
    kept_approvals = tx.keeps_rule(
      "an approved lot changes only by losing its approval, or its recipe and tests too",
      approvals_hold,
    )
    proved require kept_approvals

    recipes_hold = after.lots.all_changes(before.lots, (_, was, now) => respects_recipe(was, now))
    kept_recipes = tx.keeps_rule("a new recipe leaves no approval and no tests", recipes_hold)
    proved require kept_recipes
  }
}

fn respects_approval(was: Lot?, now: Lot?) -> Bool {
  some(approved) = was else return true
  if approved.approval is none { return true }
  some(lot) = now else return false

  // `==` ignores the order of a Map, and a sheet doesn't.
  is_same_lot = lot.square == approved.square
    and lot.terms == approved.terms
    and lot.rolls.keys() == approved.rolls.keys()
  if lot.recipe != approved.recipe { return is_same_lot and is_fresh(lot) }
  is_same_lot
    and lot.rolls == approved.rolls
    and (lot.approval is none or lot.approval == approved.approval)
}

fn respects_recipe(was: Lot?, now: Lot?) -> Bool {
  if was is some(earlier) and now is some(lot) and lot.recipe != earlier.recipe {
    is_fresh(lot)
  } else {
    true
  }
}

fn is_fresh(lot: Lot) -> Bool {
  lot.approval is none and lot.rolls.all((_, test) => test is :untested)
}

pub fn State.add_lot(edit self, name: Name, lot: Lot) {
  if @lots.has(name) { fail Rejection.lot_exists }
  if @lots.size() >= max_lots { fail Rejection.too_many_lots }
  @lots.insert(name, lot)
}

// Commands get their lot from here, so that its readings are judged by today's rules of doubt.
pub fn State.lot(self, name: Name) -> Lot {
  claim if succeeds and result.approval is none and not result.awaits_readings() {
    result.is_checked()
  }

  // It's the lot that was saved, unless that had a reading to doubt, and now waits for its repeat.
  claim succeeds == (@lots.row(name) is not none)
  claim if succeeds and @lots.row(name) is some(saved) {
    identical(result, saved)
      or (saved.approval is none and not saved.is_checked() and result.awaits_readings())
  }

  var lot = @lots.get(name) else fail Rejection.no_such_lot
  lot.screen()
  lot
}

// The lots in order of their names.
pub fn State.lots_after(self, name: Name?) -> store.Iter<Name, Lot> {
  if name is some(last) { @lots.all().after(last) } else { @lots.all() }
}

pub fn State.delete_lot(edit self, name: Name) {
  @lot(name).check_not_approved()
  @lots.remove(name)
}

// If the edit fails, the lot stays as it was.
pub fn State.edit_lot<T: Owned>(
  edit self,
  name: Name,
  make_edit: fn(edit Lot) -> T fails Rejection,
) -> T {
  var lot = @lot(name)
  outcome = make_edit(edit lot)
  @lots.put(name, lot)
  outcome
}

// Returns the approved lot. Each approval has a new number, so that a printed sheet can be told
// from the one that replaced it.
pub fn State.approve(edit self, name: Name, plan: Plan, technician: Str, now: Moment) -> Lot {
  // **As shown.** The plan that's read back from the saved lot is the one that was shown.
  claim if succeeds {
    identical(@lots.row(name), some(result)) and identical(plans.approved_plan(result), some(plan))
  }

  // **Doubt.** No new approval rests on one reading that stands out, or that has no median to be
  // checked by, whatever was saved.
  claim if succeeds { result.is_checked() }

  // Any complete plan for the lot as it stands is accepted.
  claim succeeds
    == ((old @lots).row(name) is some(lot)
      and lot.is_same_as(plan.lot)
      and lot.approval is none
      and not lot.awaits_readings()
      and lot.is_checked())

  number = @approvals_given + 1
  approval = Approval { number, technician, at: now, patterns: plan.patterns, held: plan.held }
  @edit_lot(name, lot => lot.approve(plan.lot, approval))
  prove (old @lots).row(name) is some(saved) and identical((old self).lot(name), saved)
  @approvals_given = number
  @lot(name)
}
