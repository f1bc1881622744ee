// One technician's dialogue with the desk, once they've signed in.
import server/rules
import ./lots { Lot }
import ./protocol { Request }
import ./state { database }

pub type Session { technician: Text }

pub fn Session.new(technician: Str) -> Session { Session { technician } }

// Returns the reply, whose last line begins with "OK". A change is on disk by then.
pub fn Session.respond(edit self, request: Request) -> Text {
  match request {
    :new_lot(name, recipe, square, terms) => {
      lot = Lot(recipe, square, terms)
      database.change(rules.no_caller(), (state, _) => state.add_lot(name, lot))
      "OK"
    }
  }
}
