// Puts together the sheet of a lot whose rolls came in several deliveries.
import ./fit { Pattern }
import ./lots { Lot }
import ./names { Name }
import ./sheets { Exception, Sheet }

// Late rolls are exceptions, after all the others.
pub fn whole_sheet(lot: Lot, patterns: [Pattern], held: Map<Name, Pattern>) -> Sheet {
  var sheet = sheets.make(lot.only(roll => not lot.is_late(roll)), patterns, held)
  for roll in lot.late_rolls() { sheet.exceptions.push(Exception { roll, reason: :late }) }

  sheet
}
