// Giving an approval, keeping what it covers, and withdrawing it.
part of lots

pub fn Lot.approvals(self) -> List<Approval> {
  if @approval is some(latest) { @earlier + [latest] } else { @earlier }
}

pub fn Lot.check_not_approved(self) {
  if @approval is not none { fail Rejection.approved }
}

// An approved lot has something to plan or approve only if it has late rolls.
pub fn Lot.check_open(self) {
  if @late_count() == 0 { @check_not_approved() }
}

// `seen` is the lot of the plan that the technician was shown.
pub fn Lot.approve(edit self, seen: Lot, approval: Approval) {
  // A plan can be approved exactly when it's complete and still up to date.
  claim succeeds
    == ((old self).for_plan().is_same_as(seen)
      and (old @approval is none or (old self).late_count() > 0)
      and not old @awaits_readings())
  claim if succeeds { identical(self, Lot { ..seen, approval }) }
  claim if succeeds and (old self).passes_median_check() { seen.passes_median_check() }

  @check_open()
  if not @for_plan().is_same_as(seen) { fail Rejection.plan_outdated }
  if @awaits_readings() { fail Rejection.unmeasured }
  prove @rolls.values() == seen.rolls.values()
  prove every roll: Name { @delivery_of(roll) == seen.delivery_of(roll) }
  proof filter_same(
    @rolls.keys(),
    roll => delivery_in(@deliveries, roll) <= @approved_deliveries(),
    roll => delivery_in(seen.deliveries, roll) <= @approved_deliveries(),
  )
  prove rolls_up_to(@approved_deliveries(), seen.rolls.keys(), seen.deliveries)
    == rolls_up_to(@approved_deliveries(), @rolls.keys(), @deliveries)
  self = Lot { ..seen, approval }
}

// `==` ignores the order of the rolls, and a sheet doesn't.
pub fn Lot.is_same_as(self, other: Lot) -> Bool {
  self == other and @rolls.keys() == other.rolls.keys()
}

// Each approval that `was` has is in this lot too, with the same rolls and tests in the same order.
pub fn Lot.keeps_approved(self, was: Lot) -> Bool {
  count = was.approved_deliveries()
  (@recipe, @square) == (was.recipe, was.square)
    and @approvals().first_items(count) == was.approvals()
    and rolls_up_to(count, @rolls.keys(), @deliveries)
      == rolls_up_to(count, was.rolls.keys(), was.deliveries)
    and was.rolls.all((roll, test) => {
      was.is_open(roll)
        or (@rolls.get(roll) == test and @delivery_of(roll) == was.delivery_of(roll))
    })
}

fn rolls_up_to(last: Int, rolls: [Name], deliveries: Map<Name, LaterDelivery>) -> List<Name> {
  rolls.filter(roll => delivery_in(deliveries, roll) <= last)
}

// ## Withdrawal

// Withdraws every delivery, and returns the latest approval.
pub fn Lot.withdraw(edit self) -> Approval {
  @withdraw_if_approved() else fail Rejection.not_approved
}

// Returns the approval that this withdrew, if any. Naming the recipe that the lot already has
// changes nothing, so the request is safe to send again.
pub fn Lot.change_recipe(edit self, recipe: Name) -> Approval? {
  claim @recipe == recipe
  claim @rolls.keys() == (old @rolls).keys()

  if recipe == @recipe { return none }
  withdrawn = @withdraw_if_approved()
  @recipe = recipe
  for _, edit test in @rolls { test = :untested }

  withdrawn
}

fn Lot.withdraw_if_approved(edit self) -> Approval? {
  approval = try @approval.take()
  @withdrawals += 1
  @deliveries.clear()
  @earlier.clear()
  approval
}
