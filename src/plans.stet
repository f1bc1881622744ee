// A plan that's proposed for a lot.
import ./fit { Pattern }
import ./lots { Lot }
import ./search

// `lot` is the lot as it was when the patterns were chosen.
pub data Plan { lot: Lot, patterns: List<Pattern> }

pub fn propose(lot: Lot) -> Plan {
  windows = lot.rolls.filter_map((_, test) => lot.window_of(test))
  Plan { lot, patterns: search.find_patterns(windows, lot.terms.max_groups) }
}
