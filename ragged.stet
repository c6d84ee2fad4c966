// Reshapes a category hierarchy with skipped levels, early endings and multiple parents into
// regular levels whose totals add up.

pub module

import ./hierarchy

pub type Member = hierarchy.Member
pub type Problem = hierarchy.Problem
