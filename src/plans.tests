import random
import ./names { Name }
import ./replies
import ./sample_lots { approve, jeans, measured_lot, trusted_lot, untested_lot, with_approval }
import ./sheets
import ./sizing { GroupLimit, Length, Target, Terms, Tolerance }
import ./washes { Reading }

// There are few rolls and recipes, so that steps often meet on the same one.
type Roll = a | b | c | d
type Recipe = stone | enzyme
type Loss = Int where 0 <= it <= 100  // In millimeters, from a square of 500.

type Step =
  | measure(Roll, Recipe, Loss)
  | measure_all(Loss)
  | retest(Roll)
  | set_aside(Roll)
  | change_recipe(Recipe)
  | plan
  | approve
  | withdraw

// A lot, and beside it what its technician would have written down.
type Desk { lot: Lot, shown: Plan? = none, entered: Map<Text, List<Length>> = Map() }

fn Desk.enter(edit self, roll: Roll, recipe: Name, loss: Loss) {
  name = Name(roll.name)
  number = (@entered.get(name)?.size else 0) + 1
  length = Length(500 - Length.units(10) * loss)
  _ = @lot.measure(recipe, name, number, Reading { length, width: 500 }) catch _ { return }
  @entered.get_or_insert(name, []).push(length)
}

fn Desk.run(edit self, step: Step) {
  match step {
    :measure(roll, recipe, loss) => @enter(roll, Name(recipe.name), loss)
    :measure_all(loss) => for _ in 0..3 {
      for roll in Roll.all { @enter(roll, @lot.recipe, loss) }
    }
    :retest(roll) => {
      @lot.retest(Name(roll.name))
      @entered[roll.name] = []
    }
    :set_aside(roll) => {
      _ = @lot.set_aside(Name(roll.name))
      @entered[roll.name] = []
    }
    :change_recipe(recipe) => {
      if recipe.name != @lot.recipe { @entered.clear() }
      _ = @lot.change_recipe(Name(recipe.name))
    }
    :plan => @shown = propose(@lot)
    :approve => if @shown is some(plan) { approve(edit @lot, plan) }
    :withdraw => _ = @lot.withdraw()
  }
}

// The last reading of a settled test is always one that counts. Legs of 1000 mm may be 10 mm out.
fn Desk.expect_good_sheet(self) {
  approval = @lot.approval else return
  sheet = sheets.make(@lot, approval.patterns, approval.held)
  expect sheet == propose(@lot).sheet()
  for group in sheet.groups {
    for roll in group.rolls {
      expect @entered.get(roll)?.last() is some(washed)
        and 990 * 500 <= washed * (1_000 + group.pattern.length) <= 1_010 * 500
    }
  }
}

fn expect_good_sheets(steps: [Step]) {
  size = Target { size: 1000, under: 10, over: 10 }
  terms = Terms { length: size, width: size, max_groups: 2 }
  var desk = Desk { lot: untested_lot(["a", "b", "c", "d"], terms) }
  for step in steps {
    desk.run(step) catch _ {}  // A step may be refused, and the sheet still has to be right.
    desk.expect_good_sheet()
  }

  // From any state, the lot can still be measured and approved. One roll's last reading can put
  // another in doubt, so each may need three rounds of its own.
  if desk.lot.approval is not none { desk.run(:withdraw) }
  for _ in Roll.all { desk.run(:measure_all(20)) }
  for step in [Step.plan, :approve] { desk.run(step) }

  expect desk.lot.approval is not none
  desk.expect_good_sheet()
}

test "whatever is done to a lot, an approved sheet rests on its present tests" (steps: List<Step>) {
  expect_good_sheets(steps)
}

// Settling d moves the median from 464 to 480, and only then are a and b asked for again.
test "a lot can be approved after one roll's repeats have put others in doubt" {
  expect_good_sheets([:measure_all(36), :retest(:c), :retest(:d), :measure(:d, :stone, 52)])
}

// ## A group's enlargement is the middle of what its rolls allow

test "an approved sheet that's off its middle reads as it did, until it's withdrawn" {
  patterns = [Pattern { length: 36, width: 31 }, Pattern { length: 52, width: 29 }]
  var lot = with_approval(trusted_lot([(478, 486), (475, 486), (487, 484)]), patterns)
  expect replies.approved("A", lot).starts_with("""
    GROUP 1 LENGTH +3.6% WIDTH +3.1% ROLLS 1
    ROLL R3 FINISHES 1049.4 BY 419.2
    GROUP 2 LENGTH +5.2% WIDTH +2.9% ROLLS 2
    ROLL R1 FINISHES 1045.9 BY 420.1
    ROLL R2 FINISHES 1039.4 BY 420.1
    OK APPROVED 1 BY ayse
    """)

  _ = lot.withdraw()
  expect replies.proposed("A", propose(lot)) == """
    GROUP 1 LENGTH +2.6% WIDTH +3.3% ROLLS 1
    ROLL R3 FINISHES 1039.3 BY 420
    GROUP 2 LENGTH +4.9% WIDTH +2.9% ROLLS 2
    ROLL R1 FINISHES 1043 BY 420.1
    ROLL R2 FINISHES 1036.4 BY 420.1
    OK PROPOSED LOT A RECIPE stone GROUPS 2 EXCEPTIONS 0
    """
}

// The model. It tries each enlargement in turn on squares of 500, and takes the middle one of those
// that suit them all, or the lower of two.
fn middle_for(target: Target, sides: [Length]) -> Int {
  (smallest, largest) = (target.size - target.under, target.size + target.over)
  allowed = List.filled_by(300, i => i).filter(enlargement => sides.all(side => {
    finished = target.size.units * side.units * (1_000 + enlargement)
    smallest.units * 5_000_000 <= finished <= largest.units * 5_000_000
  }))

  allowed[(allowed.size - 1) / 2]
}

fn middle_of(lot: Lot, rolls: [Name]) -> Pattern {
  readings = rolls.flat_map(roll => lot.rolls[roll].trusted())
  Pattern {
    length: middle_for(lot.terms.length, readings.map(reading => reading.length)),
    width: middle_for(lot.terms.width, readings.map(reading => reading.width)),
  }
}

fn drawn_target(edit rng: random.Rng, size: Length, least: Int) -> Target {
  (under, over) = (least + rng.below(least * 2), least + rng.below(least * 2))
  Target { size, under: Tolerance.units(under), over: Tolerance.units(over) }
}

// Twenty rolls whose squares are close enough that none is doubted, with uneven tolerances.
fn drawn_lot(seed: u64) -> Lot {
  var rng = random.new(seed)
  terms = Terms {
    length: drawn_target(edit rng, 1040, 50),
    width: drawn_target(edit rng, 420, 25),
    max_groups: GroupLimit(1 + rng.below(5)),
  }

  squares = List.filled_by(20, _ => {
    (Length.units(4_730 + rng.below(150)), Length.units(4_760 + rng.below(150)))
  })

  trusted_lot(squares, terms)
}

fn expect_centered(plan: Plan) {
  for group in plan.sheet().groups { expect group.pattern == middle_of(plan.lot, group.rolls) }
}

// The rolls that another group suits, and is closer to.
fn misplaced(plan: Plan) -> List<Name> {
  groups = plan.sheet().groups
  groups.flat_map(group => group.rolls.filter(roll => {
    window = window_of(plan.lot, roll)
    own = middle_of(plan.lot, [roll])
    groups.any(other => {
      window.has(other.pattern) and gap(other.pattern, own) < gap(group.pattern, own)
    })
  }))
}

fn gap(a: Pattern, b: Pattern) -> Int { (a.length - b.length).abs() + (a.width - b.width).abs() }

test "every group of a proposed sheet is in the middle of what its rolls allow" (seed: u64) {
  expect_centered(propose(drawn_lot(seed)))
}

test "in ordinary lots, each roll is also in its closest group" {
  for seed in 0..200 {
    plan = propose(drawn_lot(u64(seed)))
    expect misplaced(plan) == [] and plan.held.is_empty()
  }
}

test "a roll that was left out joins a group whose pattern moves to suit it" {
  lot = trusted_lot([(487, 484), (491, 484)])
  expect settled(lot, [Pattern { length: 36, width: 33 }]).sheet().groups
    == [Group { pattern: Pattern { length: 22, width: 33 }, rolls: ["R1", "R2"] }]
}

// Circles need rolls whose windows differ in size. These squares shrank so much that each was read
// twice, so a row has two lengths and widths.
fn lot_read_twice(leg: Tolerance, waist: Tolerance, squares: [[Length; 4]]) -> Lot {
  length = Target { size: 1040, under: leg, over: leg }
  width = Target { size: 420, under: waist, over: waist }
  rolls = List.filled_by(squares.size, index => {
    sides = squares[index]
    readings = [0, 2].map(at => Reading { length: sides[at], width: sides[at + 1] })
    (Name("R{index + 1}"), readings)
  })

  measured_lot(rolls, Terms { ..jeans, length, width })
}

test "if only ties send rolls round in a circle, both rules are kept" {
  lot = lot_read_twice(10, 2, [
    [401.5, 400.5, 401.5, 401.5],
    [401, 400.5, 402.5, 401],
    [400.5, 401, 402.5, 401],
    [401, 400.5, 402.5, 402],
  ])

  plan = settled(lot, [Pattern { length: 244, width: 246 }, Pattern { length: 245, width: 247 }])
  expect_centered(plan)
  expect misplaced(plan) == []
}

test "if the two rules pull against each other, the middle comes first" {
  lot = lot_read_twice(8, 3, [
    [403.5, 405, 405, 406],
    [402, 404, 403, 404],
    [401, 400.5, 401, 401.5],
    [401.5, 406, 403.5, 406.5],
    [401.5, 406, 403, 406.5],
    [401, 405, 401, 407],
    [403, 400.5, 404, 402.5],
    [403.5, 406, 403.5, 407.5],
    [402, 405, 404, 406.5],
  ])

  start = [(239, 229), (241, 232), (247, 247)].map(((length, width)) => Pattern { length, width })
  plan = settled(lot, start)
  expect_centered(plan)
  expect misplaced(plan) == ["R6"]
}

// ## Centering ends

test "however soon the rounds run out, groups are centered and no roll is lost" (seed: u64) {
  lot = drawn_lot(seed)
  var rng = random.new(seed)
  start = List.filled_by(5, _ => Pattern { length: 20 + rng.below(40), width: 15 + rng.below(40) })
  plan = settled(lot, start, rounds: Size(seed % 3))
  expect_centered(plan)

  left_out_at_first = sheets.make(lot, start, Map()).exceptions.map(exception => exception.roll)
  expect plan.sheet().exceptions.all(exception => left_out_at_first.has(exception.roll))
}

test "once every roll is held, an exception can still join a group" {
  lot = trusted_lot([(487, 484), (491, 484)])
  expect settled(lot, [Pattern { length: 36, width: 33 }], rounds: 0).sheet().groups
    == [Group { pattern: Pattern { length: 22, width: 33 }, rolls: ["R1", "R2"] }]
}

test "once every roll is held, groups that have the same middle become one" {
  patterns = [Pattern { length: 24, width: 33 }, Pattern { length: 28, width: 33 }]
  held = Map.of_pairs([(Name("R2"), patterns[1])])
  start = Plan { lot: trusted_lot([(487, 484), (487, 484)]), patterns, held }
  expect start.sheet().groups.size == 2
  expect held_in_place(start).sheet().groups
    == [Group { pattern: Pattern { length: 26, width: 33 }, rolls: ["R1", "R2"] }]
}
