// Two technicians send drawn requests about two lots, and the desk has to agree with a plain model
// of what each of them means. The model keeps every lot that was ever made, so a technician's
// choice is one of those and not a name.
import random
import system { FakeDisk, FakeEnv }
import server/saved_state
import ./session { Session }
import ./state { database }
import ./talk { reply_to }

with Fs, Disk, FileInfo, FileControl = FakeDisk.new(), Env = FakeEnv.new()

type LotName = a | b
type Recipe = stone | enzyme

type Step =
  | make(LotName)
  | use(LotName)
  | delete(LotName)
  | slip
  | blank
  | change_recipe(Recipe)
  | set_limit(Int)
  | late
  | measure
  | plan
  | approve
  | withdraw

// Every lot has the same sizes and readings, so that only its history tells it from another. Its
// rolls are R1, R2 and so on, are measured and approved in that order, and make one group.
data ModelLot {
  name: LotName,
  recipe: Recipe = :stone,
  limit: Int = 2,
  rolls: Int = 3,
  measured: Int = 0,
  approved: Int = 0,
  is_deleted: Bool = false,
  approvals: Int = 0,  // How many it has ever had.
}

fn ModelLot.is_approved(self) -> Bool { @approved > 0 }

// `chosen` is a position in the model's lots, and `seen` is that lot as it was at PLAN.
data Technician { chosen: Size? = none, seen: ModelLot? = none }

type Model { lots: List<ModelLot> = [] }

fn Model.find(self, name: LotName) -> Size? {
  @lots.find_where(lot => lot.name == name and not lot.is_deleted)
}

// Returns "OK", "OK UNCHANGED", or the word that the step is refused with.
fn Model.run(edit self, edit me: Technician, step: Step) -> Text {
  if step is :make(_) | :use(_) | :slip { me = Technician {} }
  match step {
    :make(name) => {
      if @find(name) is not none { return "lot_exists" }
      me.chosen = @lots.size
      @lots.push(ModelLot { name })
    }
    :use(name) => me.chosen = @find(name) else return "no_such_lot"
    :delete(name) => {
      meant = if me.chosen is some(at) and @lots[at].name == name { some(at) } else { @find(name) }
      edit lot = @lots[meant else return "no_such_lot"]
      if lot.is_deleted { return "no_such_lot" }
      if lot.is_approved() { return "approved" }
      lot.is_deleted = true
    }
    :slip | :blank => return "unknown_command"
    else => return @run_on_chosen(edit me, step)
  }

  "OK"
}

fn Model.run_on_chosen(edit self, edit me: Technician, step: Step) -> Text {
  edit lot = @lots[me.chosen else return "no_lot_chosen"]
  seen = if step is :plan | :approve { me.seen.take() } else { none }
  if step is :approve and seen is none { return "no_plan" }
  if lot.is_deleted { return "no_such_lot" }
  if step is :measure | :plan | :approve and lot.approved == lot.rolls { return "approved" }
  match step {
    :change_recipe(recipe) => {
      if recipe == lot.recipe { return "OK UNCHANGED" }
      lot = ModelLot { ..lot, recipe, measured: 0, approved: 0 }
    }
    :set_limit(limit) => lot.limit = limit
    :late => {
      if not lot.is_approved() { return "not_approved" }
      lot.rolls += 1
    }
    :measure => {
      if lot.measured == lot.rolls { return "not_asked" }
      lot.measured = lot.rolls
    }
    :plan => {
      if lot.measured < lot.rolls { return "unmeasured" }
      me.seen = lot
    }
    :approve => {
      if seen != lot { return "plan_outdated" }
      lot.approved = lot.rolls
      lot.approvals += 1
    }
    :withdraw => {
      if not lot.is_approved() { return "not_approved" }
      lot.approved = 0
    }
    else => panic("that step isn't about the chosen lot")
  }

  "OK"
}

const sizes = "LENGTH 1040-10+10 WIDTH 420-5+5"

// `lot` is the one that the technician chose. If it's all measured, its last roll is sent again.
fn requests_for(step: Step, lot: ModelLot) -> List<Text> {
  match step {
    :make(name) => ["NEW {name.name} RECIPE stone SQUARE 500 {sizes} GROUPS 2", "ROLLS R1 R2 R3"]
    :use(name) => ["USE {name.name}"]
    :delete(name) => ["DELETE {name.name}"]
    :slip => ["UES b"]
    :blank => [" "]
    :plan => ["PLAN"]
    :approve => ["APPROVE"]
    :withdraw => ["WITHDRAW"]
    :change_recipe(next) => ["CHANGE RECIPE {next.name}"]
    :set_limit(limit) => ["TERMS {sizes} GROUPS {limit}"]
    :late => ["LATE R{lot.rolls + 1}"]
    :measure => {
      var requests: List<Text> = ["RECIPE {lot.recipe.name}"]
      for number in min(lot.measured + 1, lot.rolls)..=lot.rolls {
        requests.push("MEASURE R{number} {484 + number % 3} 495")
      }

      requests
    }
  }
}

// Sends a step's requests until one is refused, and returns the outcome in the model's words.
fn outcome_of(edit dialogue: Session, requests: [Text]) -> Text {
  for request in requests {
    reply = reply_to(edit dialogue, request)
    if reply.lines().last()?.words().list() is some(["ERR", word, ..]) { return word }
    if reply == "OK UNCHANGED" { return reply }
  }

  "OK"
}

// A newcomer sees each lot as the model has it.
fn expect_same_lots(model: Model) {
  for name in LotName.all {
    var onlooker = Session("cutter")
    is_there = outcome_of(edit onlooker, ["USE {name.name}"]) == "OK"
    expect is_there == (model.find(name) is not none)
    lot = model.lots[model.find(name) else continue]
    status = onlooker.respond("STATUS")
    expect status.contains(" RECIPE {lot.recipe.name} ") and status.contains(" GROUPS {lot.limit} ")
    expect status.contains(" APPROVED ") == lot.is_approved()
    expect status.count(" measured ") == lot.measured
    late = if lot.is_approved() { lot.rolls - lot.approved } else { 0 }
    expect if late > 0 { status.ends_with(" LATE {late}") } else { not status.contains(" LATE ") }
    if lot.is_approved() {
      sheet = onlooker.respond("SHEET")
      expect sheet.count(" FINISHES ") == lot.approved and sheet.count(" late\n") == late
    }
  }
}

// The steps that end a choice are rare, so that a plan often waits while a colleague acts.
fn drawn_step(edit rng: random.Rng) -> Step {
  (name, recipe) = (LotName.all[rng.below(3) / 2], Recipe.all[rng.below(2)])
  match rng.below(38) {
    0 => :make(name)
    1..=3 => :use(name)
    4 => :delete(name)
    5 => if rng.below(2) == 0 { :slip } else { :blank }
    6..=7 => :change_recipe(recipe)
    8..=13 => :measure
    14..=22 => :plan
    23..=26 => :approve
    27..=29 => :late
    30..=32 => :set_limit(1 + rng.below(2))
    else => :withdraw
  }
}

test "whatever two technicians send, the desk answers as the model does" (seed: u64) {
  with saved_state.Store = database.open_in("data") {
    var rng = random.new(seed), model = Model {}
    var technicians = [Technician {}, Technician {}], dialogues = [Session("ayse"), Session("emre")]
    for _ in 0..600 {
      (who, step) = (rng.below(2), drawn_step(edit rng))
      lot = technicians[who].chosen.map(at => model.lots[at]) else ModelLot { name: :a }
      outcome = outcome_of(edit dialogues[who], requests_for(step, lot))
      expect (step, outcome) == (step, model.run(edit technicians[who], step))
      expect_same_lots(model)
    }
  }
}
