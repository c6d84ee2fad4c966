// Checks the caller's weights, and gives one to every link that counts.
//
// Only code that runs calls `Hierarchy.find` here. Claims and proofs call `Hierarchy.position`, or
// callers couldn't be released. slow/release.py says why.

part proofs/weights

import ./ancestry { Ancestry }
import ./hierarchy { Hierarchy, is_ascending }
import ./links { are_links_that_count, find_links_that_count, link_counts }
import ./shares { Ratio, max_weight }

// Says how much of a member's total goes to one of its parents, compared with its other parents.
pub data Weight { member: Text, parent: Text, weight: Int }

// Why a set of weights was refused.
pub type WeightProblem =
  | out_of_range(member: Text, parent: Text)
  | given_twice(member: Text, parent: Text)
  // A key is unknown, or that isn't the member's parent, or it's an ancestor of another parent.
  | link_does_not_count(member: Text, parent: Text)
  // The member has weights for some of its other parents.
  | missing(member: Text, parent: Text)
  | all_zero(member: Text)

WeightProblem is Shown {
  fn text(self) -> Text {
    match self {
      :out_of_range(member, parent) =>
        "\"{member}\" has a weight for \"{parent}\" that isn't from 0 to {max_weight}"
      :given_twice(member, parent) => "\"{member}\" has two weights for \"{parent}\""
      :link_does_not_count(member, parent) =>
        "\"{member}\" has a weight for \"{parent}\", which isn't a link that counts"
      :missing(member, parent) => "\"{member}\" has weights, but none for \"{parent}\""
      :all_zero(member) => "the weights of \"{member}\" are all 0"
    }
  }
}

// A link that counts, from a member to this parent.
pub data Link { parent: Size, weight: Ratio }

// Returns each member's links. They're sorted by the parent's key, which is how ties are settled.
pub fn weigh_links(ancestry: Ancestry, weights: [Weight]) -> List<List<Link>> fails WeightProblem {
  claim succeeds == are_valid(ancestry.hierarchy, weights)
  claim if succeeds { are_weighed(ancestry.hierarchy, weights, result) }
  claim if fails WeightProblem(problem) { problem.is_true_of(ancestry.hierarchy, weights) }

  hierarchy = ancestry.hierarchy
  counted = find_links_that_count(ancestry)
  given = index_weights(hierarchy, counted, weights)
  var links = List<List<Link>>()
  for member, parents in counted {
    invariant links.size == member
    invariant every done, weighed in links {
      are_links_of(hierarchy, done, weighed)
        and have_weights(hierarchy, weights, done, weighed)
        and is_covered(hierarchy, weights, done)
    }

    links.push(links_of(hierarchy, member, parents, given, proof_only(weights)))
  }

  links
}

// Returns the weights by the positions of their member and parent.
fn index_weights(
  hierarchy: Hierarchy,
  counted: [List<Size>],
  weights: [Weight],
) -> Map<(Size, Size), Ratio> fails WeightProblem {
  proved require counted.size == hierarchy.members.size and are_links_that_count(hierarchy, counted)
  claim if succeeds {
    are_usable(hierarchy, weights) and is_index(hierarchy, weights, result)
  }

  claim if fails WeightProblem(problem) {
    not are_usable(hierarchy, weights) and problem.is_true_of(hierarchy, weights)
  }

  var given = Map<(Size, Size), Ratio>()
  for at, weight in weights {
    invariant are_usable(hierarchy, weights[..at]) and is_index(hierarchy, weights[..at], given)

    link = find_link(hierarchy, counted, weight)
      else fail :link_does_not_count(weight.member, weight.parent)
    ratio = Ratio.of(weight.weight) else fail :out_of_range(weight.member, weight.parent)
    if given.put(link, ratio) is not none { fail :given_twice(weight.member, weight.parent) }
  }

  given
}

// Returns the positions of a weight's member and parent, if the link between them counts.
fn find_link(hierarchy: Hierarchy, counted: [List<Size>], weight: Weight) -> (Size, Size)? {
  proved require counted.size == hierarchy.members.size and are_links_that_count(hierarchy, counted)
  claim (result is not none) == is_link(hierarchy, weight.member, weight.parent)
  claim if result is some(link) {
    hierarchy.position(weight.member) == link.0 and hierarchy.position(weight.parent) == link.1
  }

  member = try hierarchy.find(weight.member)
  parent = try hierarchy.find(weight.parent)

  // This is a binary search, since a member may have a great many parents and a weight for each.
  parents = counted[member]
  if parents.get(parents.partition_point(other => other < parent)) != parent { return none }
  (member, parent)
}

fn links_of(
  hierarchy: Hierarchy,
  member: Size,
  parents: [Size],
  given: Map<(Size, Size), Ratio>,
  weights: ProofOnly<List<Weight>>,
) -> List<Link> fails WeightProblem {
  proved require member < hierarchy.members.size and is_ascending(parents)
  proved require every parent: Size {
    parents.has(parent) == link_counts(hierarchy, member, parent)
  }

  proved require are_usable(hierarchy, weights) and is_index(hierarchy, weights, given)
  claim succeeds == is_covered(hierarchy, weights, member)
  claim if succeeds {
    are_links_of(hierarchy, member, result) and have_weights(hierarchy, weights, member, result)
  }

  claim if fails WeightProblem(problem) { problem.is_true_of(hierarchy, weights) }

  by_key = sort_by_key(hierarchy, parents)
  if not parents.any(parent => given.has((member, parent))) {
    return by_key.map(parent => Link { parent, weight: 1 })
  }

  key = hierarchy.members[member].key
  links = by_key.map(parent => {
    weight = given.get((member, parent))
      else fail WeightProblem.missing(key, hierarchy.members[parent].key)
    Link { parent, weight }
  })

  prove every at, link in links {
    link.parent == by_key[at] and given.get((member, link.parent)) == link.weight
  }

  prove every weight in weights {
    if weight.member == key {
      any link in links {
        hierarchy.position(weight.parent) == link.parent and link.weight == weight.weight
      }
    }
  } by {
    prove hierarchy.position(weight.parent) is some(parent) and by_key.has(parent)
  }

  prove every parent, entry in hierarchy.members {
    if link_counts(hierarchy, member, parent) {
      any weight in weights { weight.is_for(key, entry.key) }
    }
  } by {
    prove by_key.has(parent)
    prove given.has((member, parent))
  }

  prove have_weights(hierarchy, weights, member, links)
  if links.all(link => link.weight == 0) { fail :all_zero(key) }
  links
}

fn sort_by_key(hierarchy: Hierarchy, members: [Size]) -> List<Size> {
  proved require is_ascending(members)
    and every member in members { member < hierarchy.members.size }
  claim every member: Size { result.has(member) == members.has(member) }
  claim every j in 0..result.size {
    every i in 0..j {
      hierarchy.members[result[i]].key < hierarchy.members[result[j]].key
    }
  }

  members.sorted_by(member => hierarchy.members[member].key[..])
}

// These keys are those of a member and a parent whose link counts.
pub spec fn is_link(hierarchy: Hierarchy, member: Str, parent: Str) -> Bool {
  hierarchy.position(member) is some(lower)
    and hierarchy.position(parent) is some(upper)
    and link_counts(hierarchy, lower, upper)
}

spec fn Weight.is_for(self, member: Str, parent: Str) -> Bool {
  @member == member and @parent == parent
}

// Each weight is in range and is for a link that counts, and no link has two.
spec fn are_usable(hierarchy: Hierarchy, weights: [Weight]) -> Bool {
  every j, given in weights {
    0 <= given.weight <= 1_000_000_000
      and is_link(hierarchy, given.member, given.parent)
      and every i in 0..j { not weights[i].is_for(given.member, given.parent) }
  }
}

// If the member has weights, it has one for each link that counts, and they aren't all 0.
spec fn is_covered(hierarchy: Hierarchy, weights: [Weight], member: Size) -> Bool {
  require member < hierarchy.members.size

  key = hierarchy.members[member].key
  if every given in weights { given.member != key } { return true }
  (any given in weights { given.member == key and given.weight > 0 })
    and every parent, entry in hierarchy.members {
      if link_counts(hierarchy, member, parent) {
        any given in weights { given.is_for(key, entry.key) }
      }
    }
}

pub spec fn are_valid(hierarchy: Hierarchy, weights: [Weight]) -> Bool {
  are_usable(hierarchy, weights)
    and every member in 0..hierarchy.members.size { is_covered(hierarchy, weights, member) }
}

// The weights really have this problem.
internal spec fn WeightProblem.is_true_of(self, hierarchy: Hierarchy, weights: [Weight]) -> Bool {
  match self {
    :out_of_range(member, parent) => any given in weights {
      given.is_for(member, parent) and not (0 <= given.weight <= 1_000_000_000)
    }
    :given_twice(member, parent) => any j in 0..weights.size {
      weights[j].is_for(member, parent) and any i in 0..j { weights[i].is_for(member, parent) }
    }
    :link_does_not_count(member, parent) => not is_link(hierarchy, member, parent)
      and any given in weights { given.is_for(member, parent) }
    :missing(member, parent) => is_link(hierarchy, member, parent)
      and (any given in weights { given.member == member })
      and every given in weights { not given.is_for(member, parent) }
    :all_zero(member) => (any given in weights { given.member == member })
      and every given in weights { given.member != member or given.weight == 0 }
  }
}

// `index` has just these weights.
spec fn is_index(hierarchy: Hierarchy, weights: [Weight], index: Map<(Size, Size), Ratio>) -> Bool {
  (every given in weights {
    hierarchy.position(given.member) is some(member)
      and hierarchy.position(given.parent) is some(parent)
      and index.get((member, parent)) is some(ratio)
      and ratio == given.weight
  })
    and every link, _ in index {
      any given in weights {
        hierarchy.position(given.member) == link.0 and hierarchy.position(given.parent) == link.1
      }
    }
}

// These are just the member's links that count, in the order of their parents' keys, and some
// weight among them isn't 0.
pub spec fn are_links_of(hierarchy: Hierarchy, member: Size, links: [Link]) -> Bool {
  (every link in links { link_counts(hierarchy, member, link.parent) })
    and (every parent: Size {
      if link_counts(hierarchy, member, parent) {
        any link in links { link.parent == parent }
      }
    })
    and (every j in 0..links.size {
      every i in 0..j {
        hierarchy.members[links[i].parent].key < hierarchy.members[links[j].parent].key
      }
    })
    and (links.is_empty() or any link in links { link.weight > 0 })
}

// The caller gave this link this weight, or it's 1 and the member has no weights.
pub spec fn is_weight_of(weights: [Weight], member: Str, parent: Str, weight: Int) -> Bool {
  (any given in weights { given.is_for(member, parent) and given.weight == weight })
    or (weight == 1 and every given in weights { given.member != member })
}

pub spec fn have_weights(
  hierarchy: Hierarchy,
  weights: [Weight],
  member: Size,
  links: [Link],
) -> Bool {
  member < hierarchy.members.size and every link in links {
    link.parent < hierarchy.members.size
      and is_weight_of(
        weights,
        hierarchy.members[member].key,
        hierarchy.members[link.parent].key,
        link.weight,
      )
  }
}

// `links` has each member's links that count, with the caller's weights.
pub spec fn are_weighed(hierarchy: Hierarchy, weights: [Weight], links: [List<Link>]) -> Bool {
  links.size == hierarchy.members.size and every member, own in links {
    are_links_of(hierarchy, member, own) and have_weights(hierarchy, weights, member, own)
  }
}

// The weight that the caller gave a link, or else 1.
pub spec fn weight_of(weights: [Weight], member: Str, parent: Str) -> Int {
  weights.first_where(given => given.is_for(member, parent))?.weight else 1
}
