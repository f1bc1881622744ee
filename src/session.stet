// One technician's dialogue with the desk, once they've signed in.
import cores
import server/rules
import ./lots { Lot }
import ./names { Name }
import ./plans { Plan }
import ./protocol
import ./rejection { Rejection }
import ./replies
import ./state { database, State }

pub type Session {
  technician: Text,
  lot_name: Name? = none,
  recipe: Name? = none,  // The wash that this technician's squares had.
  shown: Plan? = none,   // The plan that APPROVE would approve.
}

pub fn Session.new(technician: Str) -> Session { Session { technician } }

// Returns the reply, by which time any change is on disk.
pub fn Session.respond(edit self, line: [u8]) -> Text {
  // Even a refused choice ends the one before it, since the next lines are meant for the new one.
  if protocol.may_be_choice_of_lot(line) { self = Session(@technician) }
  if protocol.is_choice_of_recipe(line) { @recipe = none }

  match protocol.parse(line) {
    :new_lot(name, recipe, square, terms) => {
      lot = Lot(recipe, square, terms)
      database.change(rules.no_caller(), (state, _) => state.add_lot(name, lot))
      @lot_name = name
      @recipe = recipe
      replies.summary(name, lot)
    }
    :use_lot(name) => {
      lot = database.state().lot(name)
      @lot_name = name
      replies.summary(name, lot)
    }
    :status => replies.status(@chosen_name(), @chosen_lot())
    :add_rolls(rolls) => @update(lot => lot.add_rolls(rolls))
    :drop_roll(roll) => @change_lot(lot => {
      to_repeat = lot.drop_roll(roll)
      replies.taken_out(lot, to_repeat)
    })
    :set_aside(roll) => @change_lot(lot => {
      to_repeat = lot.set_aside(roll)
      replies.taken_out(lot, to_repeat)
    })
    :retest(roll) => @update(lot => lot.retest(roll))
    :choose_recipe(recipe) => {
      @chosen_lot().check_recipe(recipe)
      @recipe = recipe
      "OK"
    }
    :change_recipe(recipe) => {
      reply = @change_lot(lot => replies.withdrawn(lot.change_recipe(recipe)))
      @recipe = recipe
      reply
    }
    :measure(roll, number, reading) => {
      recipe = @recipe else fail Rejection.no_recipe_chosen
      @change_lot(lot => {
        to_repeat = lot.measure(recipe, roll, number, reading)
        replies.measured(lot, roll, to_repeat)
      })
    }
    :plan => @propose()
    :approve => @approve()
    :sheet => replies.approved(@chosen_name(), @chosen_lot())
    :withdraw => @change_lot(lot => replies.withdrawn(lot.withdraw()))
    :set_terms(terms) => @update(lot => lot.set_terms(terms))
    :list_lots(after) => replies.lot_list(database.state().lots_after(after))
    :delete_lot(name) => {
      database.change(rules.no_caller(), (state, _) => state.delete_lot(name))
      "OK"
    }
    :help => replies.help(protocol.usages())
  }
}

fn Session.propose(edit self) -> Text {
  // The plan that's kept for APPROVE is the one in the reply.
  claim if succeeds and @shown is some(plan) {
    @lot_name is some(name) and result == replies.proposed(name, plan)
  }

  @shown = none
  lot = @chosen_lot()
  lot.check_not_approved()
  if lot.rolls.is_empty() { fail Rejection.no_rolls }
  if lot.awaits_readings() { return replies.unmeasured(lot) }
  plan = cores.compute(() => plans.propose(lot)) else fail Rejection.busy
  @shown = plan
  replies.proposed(@chosen_name(), plan)
}

// A plan is good for one try, so sending APPROVE again can't bring back an approval that someone
// has withdrawn. Another connection's plan for the same lot can still be approved.
fn Session.approve(edit self) -> Text {
  claim before State.approve(_, given_name, given_plan, _, _) {
    old @lot_name == given_name and identical(old @shown, some(given_plan))
  }

  name = @chosen_name()
  plan = @shown.take() else fail Rejection.no_plan
  lot = database.change(
    rules.no_caller(),
    (state, tx) => state.approve(name, plan, @technician, tx.now),
  )
  replies.approved(name, lot)
}

fn Session.chosen_name(self) -> Name { @lot_name else fail Rejection.no_lot_chosen }

fn Session.chosen_lot(self) -> Lot { database.state().lot(@chosen_name()) }

// Saves an edit to the chosen lot, and returns the reply that the edit gives.
fn Session.change_lot(
  self,
  make_edit: pure fn(edit Lot) -> Text fails Rejection uses nothing,
) -> Text {
  name = @chosen_name()
  database.change(rules.no_caller(), (state, _) => state.edit_lot(name, make_edit))
}

// The same, for an edit whose reply is just "OK".
fn Session.update(self, make_edit: pure fn(edit Lot) fails Rejection uses nothing) -> Text {
  @change_lot(lot => {
    make_edit(edit lot)
    "OK"
  })
}
