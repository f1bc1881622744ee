// A plan that's proposed for a lot.
import ./fit { Pattern }
import ./lots { Lot }
import ./search
import ./sheets { is_centered }

// `lot` is the lot as it was when the patterns were chosen.
pub data Plan { lot: Lot, patterns: List<Pattern> }

pub fn propose(lot: Lot) -> Plan {
  // **Middle.** Each group's enlargement is the middle of what the rolls listed under it allow.
  claim every group in sheets.make(lot, result.patterns).groups { is_centered(lot, group) }

  windows = lot.rolls.filter_map((_, test) => lot.window_of(test))
  Plan { lot, patterns: search.find_patterns(windows, lot.terms.max_groups) }
}
