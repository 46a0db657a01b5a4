// Makes tables from known packs, so that a plan can be judged against the one that was planted.
import bundles { Charges, Mode, Settings }
import random

// Each owner gets one to four packs. `noise` is the chance that they lose any one of those items,
// and also the chance that it brings a stray item with it.
pub data Recipe { owners: Size, items: Size, packs: Size, noise: F64 }

pub type Planted {
  pub readonly owners: Map<Int, Set<Int>>,
  pub readonly packs: List<Set<Int>>,
  mixtures: List<List<Set<Int>>>,
}

pub fn plant(recipe: Recipe, seed: Int) -> Planted {
  var rng = random.new(seed)
  items = List.filled_by(recipe.items, item => Int(item))
  packs = List.filled_by(recipe.packs, _ => Set.of(rng.sample(items, rng.between(5, 20))))
  mixtures = List.filled_by(recipe.owners, _ => rng.sample(packs, rng.between(1, 4)))

  var owners = Map<Int, Set<Int>>()
  for owner, mixture in mixtures {
    var owned = Set<Int>()
    for item in union_of(mixture) {
      if not rng.chance(recipe.noise) { owned.add(item) }
      if rng.chance(recipe.noise) { owned.add(rng.below(recipe.items)) }
    }

    owners[owner] = owned
  }

  Planted { owners, packs, mixtures }
}

// Returns the charge for giving the owners the packs they were made from, where the mode allows it.
pub fn Planted.charge(
  self,
  charges: Charges,
  mode: Mode,
  settings: Settings = Settings {},
) -> i128 {
  var grants = 0, exceptions = 0
  for owner, owned in @owners {
    given = @mixtures[owner].filter(pack => mode is :lenient or owned.has_all(pack))
    supplied = union_of(given)
    grants += given.size
    exceptions += owned.difference(supplied).size + supplied.difference(owned).size
  }

  charges.total(@packs.size, exceptions) + settings.per_grant * grants
}

fn union_of(packs: [Set<Int>]) -> Set<Int> { Set.of(packs.flat_map(pack => pack.keys())) }
