// Puts together a lot's sheet, one delivery at a time. A delivery only adds to the sheet before it,
// which may have been cut already.
import ./fit { Pattern }
import ./lots { Lot }
import ./names { Name }
import ./sheets { Exception, find_place, Sheet }

// `lot` has just the delivery's rolls. The patterns are for those that no earlier group suits.
data Delivery { lot: Lot, patterns: List<Pattern>, held: Map<Name, Pattern> }

// The sheet of the lot's earlier approvals, and of one more delivery with these patterns. Any rolls
// that came after that are exceptions, after all the others.
pub fn whole_sheet(lot: Lot, patterns: [Pattern], held: Map<Name, Pattern>) -> Sheet {
  var sheet =
    with_delivery(earlier_sheet(lot), Delivery { lot: lot.last_delivery(), patterns, held })
  for roll in lot.late_rolls() { sheet.exceptions.push(Exception { roll, reason: :late }) }

  sheet
}

pub fn earlier_sheet(lot: Lot) -> Sheet {
  var sheet = Sheet { groups: [], exceptions: [] }
  for at, approval in lot.earlier {
    delivery = Delivery {
      lot: lot.delivery(at + 1),
      patterns: approval.patterns,
      held: approval.held,
    }

    sheet = with_delivery(sheet, delivery)
  }

  sheet
}

fn with_delivery(take sheet: Sheet, delivery: Delivery) -> Sheet {
  standing = sheet.patterns()
  for roll in delivery.lot.rolls.keys() {
    if find_place(delivery.lot, roll, standing, Map()) is some(at) {
      sheet.groups[at].rolls.push(roll)
    }
  }

  rest = sheets.make(unsuited(delivery.lot, standing), delivery.patterns, delivery.held)
  sheet.groups += rest.groups
  sheet.exceptions += rest.exceptions
  sheet
}

// The rolls that none of these patterns suits, as a lot of their own.
pub fn unsuited(lot: Lot, patterns: [Pattern]) -> Lot {
  lot.only(roll => find_place(lot, roll, patterns, Map()) is none)
}
