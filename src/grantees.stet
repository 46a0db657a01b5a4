// Tells who may have a bundle without asking every owner, which would be too slow where an update
// has to judge thousands of bundles.
import ./assignment { Assignment }

// For each bundle, the positions of the owners who may have it, in ascending order. Anyone may have
// a bundle that's left out, so an empty index will do where owners have few bundles.
pub type Grantees { by_bundle: List<List<Size>> = [] }

pub fn Grantees.empty() -> Grantees { Grantees {} }

// The other owners only lose bundles in an update, but the one at the `changed` position may get
// any. That's just past the last, if they're new.
pub fn Grantees.of<Owner: Key, Item: Key + Copy>(
  assignments: Map<Owner, Assignment<Item>>,
  bundle_count: Size,
  changed: Size,
) -> Grantees {
  var by_bundle = List.filled(bundle_count, List<Size>())
  for at in 0..=assignments.size {
    if at == changed {
      for edit each in by_bundle { each.push(at) }
    } else if at < assignments.size {
      for bundle in assignments.value_at(at).bundles { by_bundle[bundle].push(at) }
    }
  }

  Grantees { by_bundle }
}

// Returns the first position, from `start` on, of an owner who may have the bundle.
pub fn Grantees.next(self, bundle: Size, start: Size) -> Size? {
  claim if result is some(next) { next >= start }

  owners = @by_bundle.get(bundle) else return start
  next = try owners.get(owners.partition_point(at => at < start))
  next
}
