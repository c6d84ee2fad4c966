// Checks the caller's weights, and gives one to every link that counts.

import ./ancestry { Ancestry }
import ./hierarchy { Hierarchy }
import ./shares { Ratio, max_weight }

// Says how much of a member's total goes to one of its parents, compared with its other parents.
pub data Weight { member: Text, parent: Text, weight: Int }

// Why a set of weights was refused.
pub type WeightProblem =
  | out_of_range(member: Text, parent: Text)
  | given_twice(member: Text, parent: Text)
  // A key is unknown, or that isn't the member's parent, or it's an ancestor of another parent.
  | link_does_not_count(member: Text, parent: Text)
  // The member has weights for some of its other parents.
  | missing(member: Text, parent: Text)
  | all_zero(member: Text)

WeightProblem is Shown {
  fn text(self) -> Text {
    match self {
      :out_of_range(member, parent) =>
        "\"{member}\" has a weight for \"{parent}\" that isn't from 0 to {max_weight}"
      :given_twice(member, parent) => "\"{member}\" has two weights for \"{parent}\""
      :link_does_not_count(member, parent) =>
        "\"{member}\" has a weight for \"{parent}\", which isn't a link that counts"
      :missing(member, parent) => "\"{member}\" has weights, but none for \"{parent}\""
      :all_zero(member) => "the weights of \"{member}\" are all 0"
    }
  }
}

// A link that counts, from a member to this parent.
pub data Link { parent: Size, weight: Ratio }

// Returns each member's links. They're sorted by the parent's key, which is how ties are settled.
pub fn weigh_links(ancestry: Ancestry, weights: [Weight]) -> List<List<Link>> fails WeightProblem {
  hierarchy = ancestry.hierarchy
  direct = ancestry.direct_parents()
  given = index_weights(hierarchy, direct, weights)
  var links = List<List<Link>>()
  for member, parents in direct { links.push(links_of(hierarchy, member, parents, given)) }
  links
}

// Returns the weights by the positions of their member and parent.
fn index_weights(
  hierarchy: Hierarchy,
  direct: [List<Size>],
  weights: [Weight],
) -> Map<(Size, Size), Ratio> fails WeightProblem {
  var given = Map<(Size, Size), Ratio>()
  for weight in weights {
    link = find_link(hierarchy, direct, weight)
      else fail :link_does_not_count(weight.member, weight.parent)
    ratio = Ratio.of(weight.weight) else fail :out_of_range(weight.member, weight.parent)
    if given.put(link, ratio) is not none { fail :given_twice(weight.member, weight.parent) }
  }

  given
}

// Returns the positions of a weight's member and parent, if the link between them counts.
fn find_link(hierarchy: Hierarchy, direct: [List<Size>], weight: Weight) -> (Size, Size)? {
  member = try hierarchy.find(weight.member)
  parent = try hierarchy.find(weight.parent)

  // This is a binary search, since a member may have a great many parents and a weight for each.
  parents = direct[member]
  if parents.get(parents.partition_point(other => other < parent)) != parent { return none }
  (member, parent)
}

fn links_of(
  hierarchy: Hierarchy,
  member: Size,
  parents: [Size],
  given: Map<(Size, Size), Ratio>,
) -> List<Link> fails WeightProblem {
  by_key = parents.sorted_by(parent => hierarchy.members[parent].key[..])
  if not parents.any(parent => given.has((member, parent))) {
    return by_key.map(parent => Link { parent, weight: 1 })
  }

  key = hierarchy.members[member].key
  links = by_key.map(parent => {
    weight = given.get((member, parent))
      else fail WeightProblem.missing(key, hierarchy.members[parent].key)
    Link { parent, weight }
  })

  if links.all(link => link.weight == 0) { fail :all_zero(key) }
  links
}
