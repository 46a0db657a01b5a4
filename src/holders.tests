import random

test "the index says what looking in each bundle does" (seed: u32) {
  var rng = random.new(seed)
  bundles = List.filled_by(20, _ => Set.of(List.filled_by(3, _ => rng.below(15))))
  picks = List.filled_by(20, at => Size(at)).filter(_ => rng.chance(0.4))
  holders = each(Holders.of(bundles), Holders<Int>.empty())
  for item in 0..16 {
    for ignored in 0..20 {
      expect holders.others_hold(item, picks, ignored, bundles)
        == picks.any(pick => pick != ignored and bundles[pick].has(item))
    }
  }
}
