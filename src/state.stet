// The saved data.
import server/saved_state
import server/store
import ./lots { Approval, Lot }
import ./names { Name }
import ./plans { Plan }
import ./rejection { Rejection }

const max_lots = 10_000

pub type State {
  lots: store.Table<Name, Lot> = store.Table(max_rows: max_lots),
  approvals_given: Int = 0,
  lots_made: Int = 0,
}

// One lot for good. A deleted lot's name can be given to another, but its serial can't.
pub data LotId { name: Name, serial: Int }

pub State is store.Tables

pub const database = saved_state.Database<State>.new()

pub State is saved_state.Stored {
  // These are proved for every command, and also run after every change, which isn't saved if it
  // breaks one. Lot's claims cover its own methods, and these also cover a lot that's replaced or
  // removed.
  fn rules(before: State, after: State, edit tx: saved_state.Tx) {
    approvals_hold =
      after.lots.all_changes(before.lots, (_, was, now) => respects_approval(was, now))
    kept_approvals = tx.keeps_rule(
      "an approved lot keeps what was approved, or loses its approval, or its recipe and tests too",
      approvals_hold,
    )
    proved require kept_approvals

    recipes_hold = after.lots.all_changes(before.lots, (_, was, now) => respects_recipe(was, now))
    kept_recipes = tx.keeps_rule("a new recipe leaves no approval and no tests", recipes_hold)
    proved require kept_recipes

    serials_hold = before.lots_made <= after.lots_made
      and after.lots.all_changes(before.lots, (_, was, now) => {
        respects_serial(was, now, before.lots_made, after.lots_made)
      })

    kept_serials =
      tx.keeps_rule("a lot keeps its serial, and a new lot gets a new one", serials_hold)
    proved require kept_serials
  }
}

fn respects_approval(was: Lot?, now: Lot?) -> Bool {
  some(approved) = was else return true
  if approved.approval is none { return true }
  some(lot) = now else return false
  if lot.approval is not none { return lot.keeps_approved(approved) }

  // `==` ignores the order of a Map, and a sheet doesn't.
  is_same_lot = lot.square == approved.square
    and lot.terms == approved.terms
    and lot.rolls.keys() == approved.rolls.keys()
    and lot.has_one_delivery()
  if lot.recipe != approved.recipe { return is_same_lot and is_fresh(lot) }
  is_same_lot
    and approved.rolls.all((roll, test) => approved.is_late(roll) or lot.rolls.get(roll) == test)
}

fn respects_recipe(was: Lot?, now: Lot?) -> Bool {
  if was is some(earlier) and now is some(lot) and lot.recipe != earlier.recipe {
    is_fresh(lot)
  } else {
    true
  }
}

fn respects_serial(was: Lot?, now: Lot?, made_before: Int, made_now: Int) -> Bool {
  some(lot) = now else return true
  if was is some(earlier) {
    lot.serial == earlier.serial
  } else {
    made_before < lot.serial <= made_now
  }
}

fn is_fresh(lot: Lot) -> Bool {
  lot.approval is none and lot.rolls.all((_, test) => test is :untested)
}

pub fn State.add_lot(edit self, name: Name, lot: Lot) -> LotId {
  if @lots.has(name) { fail Rejection.lot_exists }
  if @lots.size() >= max_lots { fail Rejection.too_many_lots }
  @lots_made += 1
  @lots.insert(name, lot.with_serial(@lots_made))
  LotId { name, serial: @lots_made }
}

// The lot that has this name now.
pub fn State.id_of(self, name: Name) -> LotId {
  lot = @lots.get(name) else fail Rejection.no_such_lot
  LotId { name, serial: lot.serial }
}

// The lot with this id, as it's saved.
spec fn State.saved(self, id: LotId) -> Lot? {
  if @lots.row(id.name) is some(lot) and lot.serial == id.serial { lot } else { none }
}

// **The right lot.** No lot differs but the one with this id, even if another has taken its name.
spec fn changes_only(id: LotId, before: State, after: State) -> Bool {
  every name: Name {
    (name == id.name and before.saved(id) is not none)
      or identical(after.lots.row(name), before.lots.row(name))
  }
}

// Commands get their lot from here, so that its readings are judged by today's rules of doubt.
pub fn State.lot(self, id: LotId) -> Lot {
  claim if succeeds and not result.awaits_readings() { result.passes_median_check() }

  // It's the lot that was saved, unless that had a reading to doubt, and now waits for its repeat.
  claim succeeds == (@saved(id) is not none)
  claim if succeeds and @saved(id) is some(saved) {
    identical(result, saved) or (not saved.passes_median_check() and result.awaits_readings())
  }

  claim if succeeds and @saved(id) is some(saved) and saved.approval is not none {
    result.approval is not none and result.keeps_approved(saved)
  }

  var lot = @lots.get(id.name) else fail Rejection.no_such_lot
  if lot.serial != id.serial { fail Rejection.no_such_lot }
  lot.raise_overdue_doubts()
  lot
}

// The lots in order of their names.
pub fn State.lots_after(self, name: Name?) -> store.Iter<Name, Lot> {
  if name is some(last) { @lots.all().after(last) } else { @lots.all() }
}

pub fn State.delete_lot(edit self, id: LotId) {
  claim changes_only(id, old self, self)

  @lot(id).check_not_approved()
  @lots.remove(id.name)
}

// If the edit fails, the lot stays as it was.
pub fn State.edit_lot<T: Owned, E>(
  edit self,
  id: LotId,
  make_edit: fn(edit Lot) -> T fails E,
) -> T {
  claim changes_only(id, old self, self)

  var lot = @lot(id)
  spec before_edit = lot
  prove if @saved(id) is some(saved) and saved.approval is not none {
    before_edit.approval is not none
      and before_edit.keeps_approved(saved)
      and before_edit.approved_deliveries() == saved.approved_deliveries()
  }

  outcome = make_edit(edit lot)
  prove if before_edit.approval is not none and lot.approval is not none {
    lot.keeps_approved(before_edit)
  }

  prove if @saved(id) is some(saved) and saved.approval is not none and lot.approval is not none {
    lot.keeps_approved(saved)
  } by {
    if @saved(id) is some(saved) { lots.kept_twice(saved, before_edit, lot) }
  }

  @lots.put(id.name, lot)
  outcome
}

// Returns the approved lot. Each approval has a new number, so that a printed sheet can be told
// from the one that replaced it.
pub fn State.approve(edit self, id: LotId, plan: Plan, technician: Str, now: Moment) -> Lot {
  // **As shown.** The plan that's read back from the saved lot is the one that was shown.
  claim if succeeds {
    identical(@saved(id), some(result)) and identical(plans.approved_plan(result), some(plan))
  }

  // **Doubt.** No new approval rests on one reading that stands out, looks sideways or has no
  // median to be checked by, whatever was saved.
  claim if succeeds { result.before_approval().passes_median_check() }

  // **Terms.** The plan was made for the terms that the lot has, and is approved under those.
  claim if succeeds {
    (old self).saved(id)?.terms == plan.lot.terms
      and result.terms == plan.lot.terms
      and result.approval?.terms == plan.lot.terms
  }

  // **Withdrawal.** The lot has lost no approval since the plan was made.
  claim if succeeds { (old self).saved(id)?.withdrawals == plan.lot.withdrawals }

  claim changes_only(id, old self, self)

  // Any complete plan for the lot as it stands is accepted.
  claim succeeds
    == ((old self).saved(id) is some(lot)
      and lot.for_plan().is_same_as(plan.lot)
      and (lot.approval is none or lot.late_count() > 0)
      and not lot.awaits_readings()
      and lot.passes_median_check())

  number = @approvals_given + 1
  Plan { lot: seen, patterns, held } = plan
  approval = Approval { number, technician, at: now, terms: seen.terms, patterns, held }
  @edit_lot(id, lot => lot.approve(seen, approval))
  @approvals_given = number
  @lot(id)
}
