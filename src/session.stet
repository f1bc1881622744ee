// One technician's dialogue with the desk, once they've signed in.
import cores
import server/rules
import ./lots { Lot }
import ./names { Name }
import ./plans { Plan }
import ./protocol
import ./rejection { Rejection }
import ./replies
import ./state { database, LotId, State }

pub type Session {
  technician: Text,
  chosen: LotId? = none,
  recipe: Name? = none,  // The wash that this technician's squares had.
  shown: Plan? = none,   // The plan that APPROVE would approve.
}

// PLAN was refused, because this lot is still waiting for readings.
pub data Unmeasured { lot: Lot }

pub fn Session.new(technician: Str) -> Session { Session { technician } }

// Returns the reply, by which time any change is on disk. Fails if the command is refused.
pub fn Session.respond(edit self, line: [u8]) -> Text {
  // Even a refused choice ends the one before it, since the next lines are meant for the new one.
  if protocol.may_be_choice_of_lot(line) { self = Session(@technician) }
  if protocol.is_choice_of_recipe(line) { @recipe = none }

  match protocol.parse(line) {
    :new_lot(name, recipe, square, terms) => {
      lot = Lot(recipe, square, terms)
      @chosen = database.change(rules.no_caller(), (state, _) => state.add_lot(name, lot))
      @recipe = recipe
      replies.summary(name, lot)
    }
    :use_lot(name) => {
      saved = database.state()
      id = saved.id_of(name)
      @chosen = id
      replies.summary(name, saved.lot(id))
    }
    :status => replies.status(@chosen_id().name, @chosen_lot())
    :add_rolls(rolls) => @update(lot => lot.add_rolls(rolls))
    :add_late_rolls(rolls) => @update(lot => lot.add_late_rolls(rolls))
    :drop_roll(roll) => @change_lot(lot => {
      to_repeat = lot.drop_roll(roll)
      replies.taken_out(lot, to_repeat)
    })
    :set_aside(roll) => @change_lot(lot => {
      to_repeat = lot.set_aside(roll)
      replies.taken_out(lot, to_repeat)
    })
    :retest(roll) => @update(lot => lot.retest(roll))
    :choose_recipe(recipe) => {
      @chosen_lot().check_recipe(recipe)
      @recipe = recipe
      "OK"
    }
    :change_recipe(recipe) => {
      reply = @change_lot(lot => {
        if recipe == lot.recipe {
          "OK UNCHANGED"
        } else {
          replies.withdrawn(lot.change_recipe(recipe))
        }
      })

      @recipe = recipe
      reply
    }
    :measure(roll, number, reading) => {
      recipe = @recipe else fail Rejection.no_recipe_chosen
      @change_lot(lot => {
        to_repeat = lot.measure(recipe, roll, number, reading)
        replies.measured(lot, roll, to_repeat)
      })
    }
    :plan => @propose()
    :approve => @approve()
    :sheet => replies.approved(@chosen_id().name, @chosen_lot())
    :withdraw => @change_lot(lot => replies.withdrawn(lot.withdraw()))
    :set_terms(terms) => @update(lot => lot.set_terms(terms))
    :list_lots(after) => replies.lot_list(database.state().lots_after(after))
    :delete_lot(name) => {
      // The chosen lot's name means that lot, even if another has taken it since.
      own = if @chosen?.name == name { @chosen } else { none }
      database.change(rules.no_caller(), (state, _) => state.delete_lot(own else state.id_of(name)))
      "OK"
    }
    :help => replies.help(protocol.usages())
  }
}

fn Session.propose(edit self) -> Text {
  // The plan that's kept for APPROVE is the one in the reply.
  claim if succeeds {
    @shown is some(plan) and @chosen is some(id) and result == replies.proposed(id.name, plan)
  }

  @shown = none
  lot = @chosen_lot()
  lot.check_open()
  if lot.rolls.is_empty() { fail Rejection.no_rolls }
  if lot.awaits_readings() { fail Unmeasured { lot } }
  plan = cores.compute(() => plans.propose(lot)) else fail Rejection.busy
  @shown = plan
  replies.proposed(@chosen_id().name, plan)
}

// A plan is good for one try.
fn Session.approve(edit self) -> Text {
  claim before State.approve(_, given_id, given_plan, _, _) {
    old @chosen == given_id and identical(old @shown, some(given_plan))
  }

  id = @chosen_id()
  plan = @shown.take() else fail Rejection.no_plan
  lot = database.change(
    rules.no_caller(),
    (state, tx) => state.approve(id, plan, @technician, tx.now),
  )
  replies.approved(id.name, lot)
}

fn Session.chosen_id(self) -> LotId { @chosen else fail Rejection.no_lot_chosen }

fn Session.chosen_lot(self) -> Lot { database.state().lot(@chosen_id()) }

// Saves an edit to the chosen lot, and returns the reply that the edit gives.
fn Session.change_lot<E: Copy + Owned>(
  self,
  make_edit: pure fn(edit Lot) -> Text fails E uses nothing,
) -> Text {
  id = @chosen_id()
  database.change(rules.no_caller(), (state, _) => state.edit_lot(id, make_edit))
}

// The same, for an edit whose reply is just "OK".
fn Session.update<E: Copy + Owned>(
  self,
  make_edit: pure fn(edit Lot) fails E uses nothing,
) -> Text {
  @change_lot(lot => {
    make_edit(edit lot)
    "OK"
  })
}
