// Finds a small set of reusable bundles whose unions reproduce a table of who has what.

pub module

import ./src/assignment
import ./src/plan
import ./src/terms

pub type Charge = terms.Charge
pub type Charges = terms.Charges
pub type Mode = terms.Mode
pub type Assignment<Item: Key + Copy> = assignment.Assignment<Item>
pub type Plan<Owner: Key + Copy, Item: Key + Copy> = plan.Plan<Owner, Item>
