// Lemmas about the caller's weights.

part of weights

pub proof fn a_link_has_one_weight(
  hierarchy: Hierarchy,
  weights: [Weight],
  member: Str,
  parent: Str,
  weight: Int,
) {
  require are_valid(hierarchy, weights), is_weight_of(weights, member, parent, weight)
  claim weight == weight_of(weights, member, parent)
}
