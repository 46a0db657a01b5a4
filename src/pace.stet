// Decides how soon a search gives up. A baseline makes each round long, so a search of a table that
// has one may be hurried. All that the pace changes is in this file.
import ./terms { Policy }

pub type Pace = patient | hurried

// The two parts of a table with a baseline are always hurried. This is the pace for the whole of
// such a table. With a charge per grant, many small gains add up to too much to hurry past them.
pub fn Pace.with_a_baseline(policy: Policy) -> Pace {
  if policy.rations_grants() and policy.per_grant == 0 { :hurried } else { :patient }
}

// Under a charge per grant or a limit, the search's steps take longer, and can go on finding tiny
// savings for minutes. So there a gain only counts if it's at least one part in this many.
const least_constrained_gain = 200

// In a hurry, a gain has to be more than one part in this many.
const least_hurried_gain = 100

// Returns whether the charge has fallen by enough to keep searching.
pub fn Pace.is_enough_gain(self, before: i128, after: i128, is_constrained: Bool) -> Bool {
  match self {
    :patient => not is_constrained or before - after >= before / least_constrained_gain
    :hurried => before - after > before / least_hurried_gain
  }
}

// On a table with no pattern, a lenient search creeps along for minutes, well above the strict
// charge. So it's given up if it wouldn't catch up in this many more rounds.
const rounds_to_catch_up = 8

// Returns how many rounds make a stretch, after each of which a lenient search is judged.
pub fn Pace.stretch(self) -> Int {
  match self {
    :patient => rounds_to_catch_up
    :hurried => 1
  }
}

// Returns whether to give up a lenient search, given its charges before and after a stretch. A
// patient one is also given up if, after that long, it still costs over twice the `strict` charge.
pub fn Pace.is_too_far_behind(self, before: i128, after: i128, strict: i128) -> Bool {
  behind = after - strict
  likely_gain = (before - after) * (rounds_to_catch_up / @stretch())
  behind > likely_gain or (behind > strict and self is :patient)
}

// With a baseline and rationed grants, any cut has most owners look through hundreds of bundles.
pub fn Pace.is_every_cut_costly(self, policy: Policy) -> Bool {
  self is :hurried and policy.rations_grants()
}
