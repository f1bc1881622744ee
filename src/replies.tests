// Approved sheets may have been cut already, so they have to read as they always did. The model
// here prints one as the first releases did, and shares no code with the program. If a test fails,
// mend the program and not the model.
import random
import system { FakeDisk, FakeEnv }
import server/rules
import server/saved_state
import ./fit { Pattern }
import ./sample_lots { approve, with_approval }
import ./session { Session }
import ./sizing { GroupLimit, Length, Target, Tolerance }
import ./state { database }
import ./talk

with Fs, Disk, FileInfo, FileControl = FakeDisk.new(), Env = FakeEnv.new()

// A roll's readings that count, in tenths of a millimeter. It was set aside if there are none.
data Roll { name: Name, lengths: List<Int>, widths: List<Int>, held_with: Pattern? }
data Saved { terms: Terms, rolls: List<Roll>, patterns: List<Pattern> }

// The enlargements that suit all of these sides, on squares of 500 mm.
fn allowed(target: Target, sides: [Int]) -> List<Int> {
  (size, under, over) = (target.size.units, target.under.units, target.over.units)
  List.filled_by(400, i => i - 50).filter(enlargement => sides.all(side => {
    (size - under) * 5_000_000 <= size * side * (1_000 + enlargement) <= (size + over) * 5_000_000
  }))
}

// The position of the roll's pattern, or else the reason that it has none.
type Verdict = joins(Int) | left_out(Text, own: Pattern?)

fn verdict_on(roll: Roll, saved: Saved) -> Verdict {
  if roll.lengths.is_empty() { return :left_out("set_aside", none) }
  lengths = allowed(saved.terms.length, roll.lengths)
  widths = allowed(saved.terms.width, roll.widths)
  if lengths.is_empty() or widths.is_empty() { return :left_out("no_pattern", none) }

  own = Pattern { length: lengths[(lengths.size - 1) / 2], width: widths[(widths.size - 1) / 2] }
  var verdict = Verdict.left_out("no_group {plain_pattern(own)}", own), least_gap = Int.max_value()
  for at, pattern in saved.patterns {
    if not lengths.has(pattern.length) or not widths.has(pattern.width) { continue }
    if roll.held_with == pattern { return :joins(at) }
    gap = (pattern.length - own.length).abs() + (pattern.width - own.width).abs()
    if gap < least_gap { (verdict, least_gap) = (Verdict.joins(at), gap) }
  }

  verdict
}

fn plain_pattern(pattern: Pattern) -> Text {
  [length, width] = [pattern.length, pattern.width].map(tenths => {
    "{if tenths < 0 { "-" } else { "+" }}{tenths.abs() / 10}.{tenths.abs() % 10}%"
  }) else panic("two were given")

  "LENGTH {length} WIDTH {width}"
}

// Each size is rounded to the nearest tenth, or to the even one of two.
fn plain_sizes(target: Target, sides: [Int], enlargement: Int) -> Text {
  var sizes = [sides.min() else 0, sides.max() else 0].map(side => {
    exact = target.size.units * side * (1_000 + enlargement)
    (below, rest) = (exact / 5_000_000, exact % 5_000_000)
    tenths = if rest + below % 2 > 2_500_000 { below + 1 } else { below }
    if tenths % 10 == 0 { "{tenths / 10}" } else { "{tenths / 10}.{tenths % 10}" }
  })

  sizes.dedup()
  sizes.join("..")
}

fn plain_target(target: Target) -> Text {
  [size, under, over] = [target.size.units, target.under.units, target.over.units].map(tenths => {
    if tenths % 10 == 0 { "{tenths / 10}" } else { "{tenths / 10}.{tenths % 10}" }
  }) else panic("three were given")

  "{size}-{under}+{over}"
}

// The lines above a sheet whose deliveries were planned under these terms.
fn plain_top(planned: [Terms], now: Terms) -> List<Text> {
  sizes = (planned + [now]).map(terms => {
    "LENGTH {plain_target(terms.length)} WIDTH {plain_target(terms.width)}"
  })

  var lines = List<Text>()
  for at, was in sizes {
    if was != sizes[planned.size] { lines.push("DELIVERY {at + 1} WAS FOR {was}") }
  }

  if not lines.is_empty() { lines.insert(0, "CUT TO {sizes[planned.size]}") }
  lines
}

fn plain_sheet(saved: Saved) -> List<Text> {
  verdicts = saved.rolls.map(roll => (roll, verdict_on(roll, saved)))
  var lines = List<Text>(), groups = 0, exceptions = 0
  for at, pattern in saved.patterns {
    members = verdicts.filter(((_, verdict)) => verdict == :joins(at))
    if members.is_empty() { continue }
    groups += 1
    lines.push("GROUP {groups} {plain_pattern(pattern)} ROLLS {members.size}")
    for (roll, _) in members {
      length = plain_sizes(saved.terms.length, roll.lengths, pattern.length)
      width = plain_sizes(saved.terms.width, roll.widths, pattern.width)
      lines.push("ROLL {roll.name} FINISHES {length} BY {width}")
    }
  }

  for (roll, verdict) in verdicts {
    :left_out(reason, _) = verdict else continue
    exceptions += 1
    lines.push("EXCEPTION {roll.name} {reason}")
  }

  standing = "APPROVED 7 BY ayse AT {Moment.epoch()}"
  lines + ["OK {standing} LOT A RECIPE taş GROUPS {groups} EXCEPTIONS {exceptions}"]
}

// The patterns and squares are close together, so that ties and repeated patterns are common. The
// widths are around the square's own, so some enlargements are negative.
fn drawn(seed: u64, roll_count: Int = 10) -> Saved {
  var rng = random.new(seed)
  [length, width] = [(Length(1250), 120), (Length(420), 40)].map(((size, widest)) => Target {
    size,
    under: Tolerance.units(rng.below(widest)),
    over: Tolerance.units(rng.below(widest)),
  }) else panic("two were given")

  (usual_length, count) = if rng.below(2) == 0 { (4_800, 1) } else { (4_000, 2) }
  patterns = List.filled_by(rng.below(7), _ => Pattern {
    length: 5_000_000 / usual_length - 1_004 + 2 * rng.below(5),
    width: 2 * rng.below(5) - 4,
  })

  var rolls = List<Roll>()
  for number in 0..roll_count {
    (long, wide) = (usual_length - 40 + rng.below(60), 4_960 + rng.below(60))
    readings = if rng.below(10) == 0 { 0 } else { count }
    rolls.push(Roll {
      name: Name("R{number * 7 % roll_count}"),
      lengths: List.filled_by(readings, _ => long + rng.below(21)),
      widths: List.filled_by(readings, _ => wide + rng.below(21)),
      held_with: patterns.get(rng.below(16)),
    })
  }

  Saved { terms: Terms { length, width, max_groups: 6 }, rolls, patterns }
}

fn test_of(roll: Roll) -> Test {
  readings = List.filled_by(roll.lengths.size, at => Reading {
    length: Length.units(roll.lengths[at]),
    width: Length.units(roll.widths[at]),
  })

  match readings {
    [] => :set_aside
    [only] => :single(only)
    else => :confirmed(readings)
  }
}

fn approved_lot(saved: Saved) -> Lot {
  var tests = Map<Name, Test>(), held = Map<Name, Pattern>()
  for roll in saved.rolls {
    tests[roll.name] = test_of(roll)
    if roll.held_with is some(pattern) { held[roll.name] = pattern }
  }

  with_approval(lots.as_saved("taş", 500, saved.terms, tests), saved.patterns, held, number: 7)
}

test "whatever an approval saved, its sheet reads as it did in the first releases" (seed: u64) {
  saved = drawn(seed)
  expect approved("A", approved_lot(saved)) == plain_sheet(saved).join("\n")
}

test "an approval's lines go by its own terms, whatever the lot's are" (seed: u64, other: Terms) {
  saved = drawn(seed)
  expect approved("A", lots.with_terms(approved_lot(saved), other))
    == (plain_top([saved.terms], other) + plain_sheet(saved)).join("\n")
}

// ## Late rolls

// A sheet as the cutting room has it on paper. A delivery only adds lines to it.
data PaperGroup { pattern: Pattern, rolls: List<Roll> = [], lines: List<Text> = [] }

data Paper {
  groups: List<PaperGroup> = [],
  exceptions: List<Text> = [],
  cut_apart: List<(Roll, Pattern)> = [],  // The exceptions whose lines give an enlargement.
  planned: List<Terms> = [],              // Each delivery's terms.
}

fn Paper.patterns(self) -> List<Pattern> { @groups.map(group => group.pattern) }

// Each roll joins the closest group on the paper that suits it, or else goes by the saved patterns.
fn Paper.add(edit self, saved: Saved, delivery: Int) {
  mark = if delivery == 1 { "" } else { " DELIVERY {delivery}" }
  standing = Saved { ..saved, patterns: @patterns() }
  @planned.push(saved.terms)
  for pattern in saved.patterns { @groups.push(PaperGroup { pattern }) }
  for roll in saved.rolls {
    at = match (verdict_on(Roll { ..roll, held_with: none }, standing), verdict_on(roll, saved)) {
      (:joins(approved), _) => approved
      (_, :joins(added)) => standing.patterns.size + added
      (_, :left_out(reason, own)) => {
        if own is some(pattern) { @cut_apart.push((roll, pattern)) }
        @exceptions.push("EXCEPTION {roll.name} {reason}{mark}")
        continue
      }
    }

    length = plain_sizes(saved.terms.length, roll.lengths, @groups[at].pattern.length)
    width = plain_sizes(saved.terms.width, roll.widths, @groups[at].pattern.width)
    @groups[at].rolls.push(roll)
    @groups[at].lines.push("ROLL {roll.name} FINISHES {length} BY {width}{mark}")
  }

  @groups.retain(group => not group.lines.is_empty())
}

fn Paper.text(self, now: Terms, standing: Str, late: [Roll] = []) -> Text {
  var lines = plain_top(@planned, now)
  for at, group in @groups {
    lines.push("GROUP {at + 1} {plain_pattern(group.pattern)} ROLLS {group.lines.size}")
    lines += group.lines
  }

  lines += @exceptions + late.map(roll => "EXCEPTION {roll.name} late")
  counts = "GROUPS {@groups.size} EXCEPTIONS {@exceptions.size + late.size}"
  (lines + ["OK {standing} LOT A RECIPE taş {counts}"]).join("\n")
}

// The rolls that no approved group suits have to get the plan of a lot that has only them.
fn plan_apart(late: Saved, paper: Paper) -> Saved {
  room = GroupLimit.of(late.terms.max_groups - paper.groups.size) else return late
  rest = late.rolls.filter(
    roll => verdict_on(roll, Saved { ..late, patterns: paper.patterns() }) is :left_out(_, _)
  )
  tests = Map.of(rest, roll => (roll.name, test_of(roll)))
  plan = plans.propose(lots.as_saved("taş", 500, Terms { ..late.terms, max_groups: room }, tests))
  rolls = late.rolls.map(roll => Roll { ..roll, held_with: plan.held.get(roll.name) })
  Saved { ..late, rolls, patterns: plan.patterns }
}

// Each part of the terms stays as it is about half the time.
fn revised(edit rng: random.Rng, terms: Terms) -> Terms {
  [length, width] = [terms.length, terms.width].map(target => {
    if rng.below(2) == 0 { return target }
    Target {
      size: Length.units(target.size.units + (rng.below(3) - 1) * 200),
      under: Tolerance.units(rng.below(target.under.units + 50)),
      over: Tolerance.units(rng.below(target.over.units + 50)),
    }
  }) else panic("two were given")

  max_groups = if rng.below(2) == 0 { terms.max_groups } else { GroupLimit(1 + rng.below(8)) }
  Terms { length, width, max_groups }
}

// The limit has to have room for the groups, and each enlargement has to put its roll within
// tolerance.
fn Paper.reasons_against(self, terms: Terms) -> List<Text> {
  var reasons = List<Text>()
  if @groups.size > terms.max_groups { reasons.push("NEEDS GROUPS {@groups.size}") }
  grouped = @groups.flat_map(group => group.rolls.map(roll => (roll, group.pattern)))
  for (roll, pattern) in grouped + @cut_apart {
    fits = allowed(terms.length, roll.lengths).has(pattern.length)
      and allowed(terms.width, roll.widths).has(pattern.width)
    if fits { continue }
    length = plain_sizes(terms.length, roll.lengths, pattern.length)
    width = plain_sizes(terms.width, roll.widths, pattern.width)
    reasons.push("MISFIT {roll.name} FINISHES {length} BY {width}")
  }

  reasons
}

// Saves a copy of the lot under a new name, and sends TERMS for it.
fn reply_to_terms(lot: Lot, terms: Terms) -> Text {
  name = Name("L{database.state().lots_after(none).count()}")
  _ = database.change(rules.no_caller(), (state, _) => state.add_lot(name, lot))
  var dialogue = Session("ayse")
  _ = dialogue.respond("USE {name}")
  sizes = "LENGTH {plain_target(terms.length)} WIDTH {plain_target(terms.width)}"
  talk.reply_to(edit dialogue, "TERMS {sizes} GROUPS {terms.max_groups}")
}

// The first approval may have patterns that no roll uses, or the same one twice, and late rolls
// mustn't bring those to life.
fn expect_deliveries_as_on_paper(seed: u64, revisions: Int) {
  var rng = random.new(seed)
  whole = drawn(seed, roll_count: 30)
  first = Saved { ..whole, rolls: whole.rolls[..1 + rng.below(8)] }
  var lot = approved_lot(first), paper = Paper {}, done = first.rolls.size, number = 7
  var terms = whole.terms
  paper.add(first, 1)
  while done < whole.rolls.size {
    late = whole.rolls[done..].first_items(1 + rng.below(10))
      .map(roll => Roll { ..roll, held_with: none })
    lot.add_late_rolls(late.map(roll => roll.name))
    lot = lots.with_tests(lot, late.map(roll => (roll.name, test_of(roll))))
    for _ in 0..revisions {
      next = revised(edit rng, terms)
      reasons = paper.reasons_against(next)
      if reasons.is_empty() {
        lot.set_terms(next)
        terms = next
      } else {
        expect lot.set_terms(next) fails Clash { .. }
        expect reply_to_terms(lot, next).starts_with("{reasons.join("\n")}\nERR approved ")
      }
    }

    expect lot.terms == terms
    expect approved("A", lot)
      == paper.text(terms, "APPROVED {number} BY ayse AT {Moment.epoch()}", late)

    (done, number) = (done + late.size, number + 1)
    paper.add(plan_apart(Saved { terms, rolls: late, patterns: [] }, paper), number - 6)
    plan = plans.propose(lot)
    expect proposed("A", plan) == paper.text(terms, "PROPOSED")

    approve(edit lot, plan, number)
    expect approved("A", lot) == paper.text(terms, "APPROVED {number} BY ayse AT {Moment.epoch()}")
  }
}

test "whatever an approval saved, each delivery adds to its sheet as the model does" (seed: u64) {
  with saved_state.Store = database.open_in("data") {
    expect_deliveries_as_on_paper(seed, revisions: 0)
  }
}

test "however the terms change, a delivery goes by the latest and only adds lines" (seed: u64) {
  with saved_state.Store = database.open_in("data") {
    expect_deliveries_as_on_paper(seed, revisions: 2)
  }
}
