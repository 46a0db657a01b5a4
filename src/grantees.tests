// Returns who may have the bundle, of three owners and a new one.
fn Grantees.list(self, bundle: Size) -> List<Size> {
  List.filled_by(4, at => Size(at)).filter(at => @next(bundle, at) == at)
}

test "a bundle may be had by those who have it, and by the owner who's changing" {
  var assignments = Map<Int, Assignment<Int>>()
  for owner, bundle in [0, 1, 0] {
    assignments[owner] = Assignment { bundles: [Size(bundle)], added: Set(), withheld: Set() }
  }

  expect Grantees.of(assignments, 2, 0).list(1) == [0, 1]
  expect Grantees.of(assignments, 2, 3).list(0) == [0, 2, 3]
  expect Grantees.empty().list(0) == [0, 1, 2, 3]
}
