// Checks new terms against an approved sheet, whose groups and enlargements can't change.
import ./deliveries { sheet_of }
import ./fit { Pattern }
import ./lots { Lot }
import ./names { Name }
import ./sheets { Exception, may_cut, Sheet }
import ./sizing { Terms }

// A roll, and the enlargement that a sheet gives it.
pub data Cut { roll: Name, pattern: Pattern }

// Why a lot's approved sheet can't stand under `terms`. `misfits` has the rolls that would finish
// outside them.
pub data Clash { lot: Lot, terms: Terms, groups_needed: Int?, misfits: List<Cut> }

// The sheet has the roll cut with this enlargement, in a group or by itself.
spec fn prescribes(sheet: Sheet, roll: Name, pattern: Pattern) -> Bool {
  (any group in sheet.groups { group.pattern == pattern and group.rolls.has(roll) })
    or sheet.exceptions.has(Exception { roll, reason: :no_group(pattern) })
}

// The sheet keeps the lot's own terms, whichever its rolls were approved under.
pub spec fn meets_terms(sheet: Sheet, lot: Lot) -> Bool {
  sheet.groups.size <= lot.terms.max_groups and every roll: Name {
    every pattern: Pattern {
      if prescribes(sheet, roll, pattern) { may_cut(lot, roll, pattern) }
    }
  }
}

// Returns none if the approved sheet could stand under these terms. Its enlargements can't change,
// so each has to put its roll within the new tolerances too.
pub fn clash_with(lot: Lot, terms: Terms) -> Clash? {
  spec approved = sheet_of(lot, lot.approvals())
  claim (result is none) == meets_terms(approved, lot.under(terms))

  // **Why.** A clash has exactly what stands in the way.
  claim if result is some(clash) {
    clash.groups_needed
      == if approved.groups.size > terms.max_groups { some(approved.groups.size) } else { none }
  }

  claim if result is some(clash) {
    every cut: Cut {
      clash.misfits.has(cut)
        == (prescribes(approved, cut.roll, cut.pattern)
          and not may_cut(lot.under(terms), cut.roll, cut.pattern))
    }
  }

  sheet = sheet_of(lot, lot.approvals())
  groups_needed = if sheet.groups.size > terms.max_groups { some(sheet.groups.size) } else { none }
  misfits = cuts_on(sheet).filter(cut => not fits(cut, lot, terms))
  if groups_needed is none and misfits.is_empty() { return none }
  Clash { lot, terms, groups_needed, misfits }
}

// These are in the sheet's order.
fn cuts_on(sheet: Sheet) -> List<Cut> {
  claim every cut: Cut { result.has(cut) == prescribes(sheet, cut.roll, cut.pattern) }

  grouped =
    sheet.groups.flat_map(group => group.rolls.map(roll => Cut { roll, pattern: group.pattern }))
  apart = sheet.exceptions.filter_map(exception => {
    if exception.reason is :no_group(pattern) {
      Cut { roll: exception.roll, pattern }
    } else {
      none
    }
  })

  grouped + apart
}

fn fits(cut: Cut, lot: Lot, terms: Terms) -> Bool {
  claim result == may_cut(lot.under(terms), cut.roll, cut.pattern)

  lot.rolls.get(cut.roll) is some(test)
    and fit.window_for(test.trusted(), lot.square, terms) is some(window)
    and window.has(cut.pattern)
}
