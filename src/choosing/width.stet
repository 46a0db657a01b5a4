// Decides when an owner is too wide for a RationedChooser, so that a WideChooser takes over. Each
// of a RationedChooser's steps compares every option with every pick, and a step's size is about
// how many words of bits that comes to.
import ../terms { Policy }
import ./combinations { max_combined }

// A search has each owner choose again for every change that it tries, so its steps have to be
// small. An update only has one owner choose, so it can afford far larger ones.
const max_step_while_improving = 50_000
const max_step_in_an_update = 2_000_000

const few_picks = 8

// `words` is the length of a set of the owner's items, as bits.
fn step_size(picks: Size, options: Size, words: Size) -> i128 { i128(picks) * options * words }

// Returns the size of a step if the owner has as many picks as they could need.
pub fn largest_step(items: Size, options: Size, words: Size, policy: Policy) -> i128 {
  step_size(min(min(options, items), policy.max_per_owner), options, words)
}

// Returns whether a RationedChooser should hand over the picks that it has so far.
pub fn is_too_wide_to_improve(picks: Size, options: Size, words: Size) -> Bool {
  picks > few_picks and step_size(picks, options, words) > max_step_while_improving
}

// Returns whether an update should do without a RationedChooser, if the owner has to choose this
// many times. It never does where the owner is promised their cheapest combination of 12 bundles.
pub fn is_too_wide_for_an_update(options: Size, step: i128, choices: Size) -> Bool {
  options > max_combined and step > max_step_in_an_update / max(choices, 1)
}
