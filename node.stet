// A member of the evened-out hierarchy.
//
// A node stands for a lineage that has been cut off at the node's level. So two members go through
// the same node if they have the same ancestors from there up, and a member's several parents
// become one node. Where a lineage has nothing at some level, a placeholder takes that place.

// A gap is a placeholder above a member, and a filler is one below it.
pub type Kind = original | combined | gap | filler

// The node stands for the part of the member `source`'s lineage that's at `level` or above it.
pub data Node { kind: Kind, level: Size, parent: Size?, source: Size }
