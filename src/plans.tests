import ./lots { Approval }
import ./names { Name }
import ./sheets
import ./sizing { Length, Target, Terms }
import ./washes { Reading }

// There are few rolls and recipes, so that steps often meet on the same one.
type Roll = a | b | c | d
type Recipe = stone | enzyme
type Loss = Int where 0 <= it <= 100  // In millimeters, from a square of 500.

type Step =
  | measure(Roll, Recipe, Loss)
  | measure_all(Loss)
  | retest(Roll)
  | set_aside(Roll)
  | change_recipe(Recipe)
  | plan
  | approve
  | withdraw

// A lot, and beside it what its technician would have written down.
type Desk { lot: Lot, shown: Plan? = none, entered: Map<Text, List<Length>> = Map() }

fn Desk.enter(edit self, roll: Roll, recipe: Name, loss: Loss) {
  name = Name(roll.name)
  number = (@entered.get(name)?.size else 0) + 1
  length = Length(500 - Length.units(10) * loss)
  _ = @lot.measure(recipe, name, number, Reading { length, width: 500 }) catch _ { return }
  @entered.get_or_insert(name, []).push(length)
}

fn Desk.run(edit self, step: Step) {
  match step {
    :measure(roll, recipe, loss) => @enter(roll, Name(recipe.name), loss)
    :measure_all(loss) => for _ in 0..3 {
      for roll in Roll.all { @enter(roll, @lot.recipe, loss) }
    }
    :retest(roll) => {
      @lot.retest(Name(roll.name))
      @entered[roll.name] = []
    }
    :set_aside(roll) => {
      @lot.set_aside(Name(roll.name))
      @entered[roll.name] = []
    }
    :change_recipe(recipe) => {
      if recipe.name != @lot.recipe { @entered.clear() }
      _ = @lot.change_recipe(Name(recipe.name))
    }
    :plan => @shown = propose(@lot)
    :approve => {
      Plan { lot, patterns } = @shown else return
      @lot.approve(lot, Approval { number: 1, technician: "ayse", at: Moment.epoch(), patterns })
    }
    :withdraw => _ = @lot.withdraw()
  }
}

// The last reading of a settled test is always one that counts. Legs of 1000 mm may be 10 mm out.
fn Desk.expect_good_sheet(self) {
  approval = @lot.approval else return
  sheet = sheets.make(@lot, approval.patterns)
  expect sheet == sheets.make(@lot, propose(@lot).patterns)
  for group in sheet.groups {
    for roll in group.rolls {
      expect @entered.get(roll)?.last() is some(washed)
        and 990 * 500 <= washed * (1_000 + group.pattern.length) <= 1_010 * 500
    }
  }
}

test "whatever is done to a lot, an approved sheet rests on its present tests" (steps: List<Step>) {
  size = Target { size: 1000, under: 10, over: 10 }
  var desk = Desk { lot: Lot("stone", 500, Terms { length: size, width: size, max_groups: 2 }) }
  desk.lot.add_rolls(["a", "b", "c", "d"])
  for step in steps {
    desk.run(step) catch _ {}  // A step may be refused, and the sheet still has to be right.
    desk.expect_good_sheet()
  }

  // From any state, the lot can still be measured and approved.
  if desk.lot.approval is not none { desk.run(:withdraw) }
  for step in [Step.measure_all(20), :plan, :approve] { desk.run(step) }

  expect desk.lot.approval is not none
  desk.expect_good_sheet()
}
