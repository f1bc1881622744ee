// The saved data.
import server/saved_state
import server/store
import ./lots { Approval, Lot }
import ./names { Name }
import ./plans { Plan }
import ./rejection { Rejection }

const max_lots = 10_000

pub type State {
  lots: store.Table<Name, Lot> = store.Table(max_rows: max_lots),
  approvals_given: Int = 0,
}

pub State is store.Tables

pub const database = saved_state.Database<State>.new()

pub State is saved_state.Stored {
  // This runs after every change, and nothing is saved if it's broken. Lot's claims cover its own
  // methods, and this also covers a lot that's replaced or removed.
  fn rules(before: State, after: State, edit tx: saved_state.Tx) {
    is_kept = after.lots.all_changes(before.lots, (_, was, now) => respects_approval(was, now))
    tx.guard_rule("an approved lot changes only by losing its approval", is_kept)
  }
}

fn respects_approval(was: Lot?, now: Lot?) -> Bool {
  was?.approval is none or (now is some(lot) and (lot.approval is none or now == was))
}

pub fn State.add_lot(edit self, name: Name, lot: Lot) {
  if @lots.has(name) { fail Rejection.lot_exists }
  if @lots.size() >= max_lots { fail Rejection.too_many_lots }
  @lots.insert(name, lot)
}

pub fn State.lot(self, name: Name) -> Lot { @lots.get(name) else fail Rejection.no_such_lot }

// The lots in order of their names.
pub fn State.lots_after(self, name: Name?) -> store.Iter<Name, Lot> {
  if name is some(last) { @lots.all().after(last) } else { @lots.all() }
}

pub fn State.delete_lot(edit self, name: Name) {
  @lot(name).check_not_approved()
  @lots.remove(name)
}

// If the edit fails, the lot stays as it was.
pub fn State.edit_lot<T: Owned>(
  edit self,
  name: Name,
  make_edit: fn(edit Lot) -> T fails Rejection,
) -> T {
  var lot = @lot(name)
  outcome = make_edit(edit lot)
  @lots.put(name, lot)
  outcome
}

// Returns the approved lot. Each approval has a new number, so that a printed sheet can be told
// from the one that replaced it.
pub fn State.approve(edit self, name: Name, plan: Plan, technician: Str, now: Moment) -> Lot {
  number = @approvals_given + 1
  approval = Approval { number, technician, at: now, patterns: plan.patterns, held: plan.held }
  @edit_lot(name, lot => lot.approve(plan.lot, approval))
  @approvals_given = number
  @lot(name)
}
