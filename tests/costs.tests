// Checks how the cost of a call grows with its table.
import bundles { Charges, Mode }
import sim
import ./problems { Problem, random_problem }

// Solves the problem with each item replaced by `copies` items, and each bundle that much dearer.
fn Problem.bytes_to_solve(self, copies: Size) -> Int {
  owners = Map.of_pairs(@owners().map((owner, items) => {
    (owner, Set.of(items.keys().flat_map(item => List.filled_by(copies, at => (item, at)))))
  }))

  charges = Charges { ..@charges, per_bundle: @charges.per_bundle * copies }
  sim.bytes_allocated(() => { _ = bundles.find(owners, charges, @mode) })
}

test "memory grows only in step with the number of items" (seed: u32, mode: Mode) {
  problem = random_problem(seed, mode, 4, 8)
  expect problem.bytes_to_solve(16 * 128) <= 20 * problem.bytes_to_solve(128)
}
