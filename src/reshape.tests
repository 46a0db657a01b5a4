import ./letters { bits_of, rows_of, words_of }
import ./terms { Mode, Policy }

const policy = Policy { per_bundle: 2, per_exception: 1 }

// Returns what one step makes of these bundles.
fn reshaped(owned: [Str], bundles: [Str], mode: Mode, step: fn(edit Draft)) -> List<Text> {
  rows = rows_of(owned)
  var draft = Draft.new(rows, policy, mode)
  for bundle in bundles { draft.add(bits_of(bundle)) }
  step(edit draft)
  words_of(draft.bundles)
}

test "an item that's mostly withheld is trimmed" {
  expect reshaped(["abc", "abc", "abcd"], ["abcd"], :lenient, trim_bundles) == ["abc"]
}

test "an item that another bundle always supplies is trimmed" {
  expect reshaped(["abc", "abcxyz"], ["abc", "cxyz"], each(Mode.all), trim_bundles)
    == ["abc", "xyz"]
}

test "bundles that always go together are merged" {
  expect reshaped(["abcxyz", "abcxyz"], ["abc", "xyz"], each(Mode.all), merge_bundles) == ["abcxyz"]
}

test "bundles that are also needed apart aren't merged" {
  merged = reshaped(["abcxyz", "abc", "xyz"], ["abc", "xyz"], each(Mode.all), merge_bundles)
  expect merged == ["abc", "xyz"]
}

test "bundles that hardly differ are merged into what they share" {
  expect reshaped(["abcdx", "abcdy"], ["abcdx", "abcdy"], :strict, merge_bundles) == ["abcd"]
}

test "a bundle that's never needed alone is absorbed by the others" {
  absorbed = reshaped(["abcxyz", "defxyz"], ["abc", "def", "xyz"], each(Mode.all), absorb_bundles)
  expect absorbed == ["abcxyz", "defxyz"]
}

test "a bundle is split for owners who want only half of it" {
  split = reshaped(["abcdxyz", "abcd", "xyz"], ["abcdxyz"], each(Mode.all), split_bundles)
  expect split == ["abcd", "xyz"]
}

test "six combinations are split into their five parts, though no one cut pays" {
  kits = ["abwx", "abyz", "cdwx", "cdyz", "efwx", "efyz"]
  expect reshaped(kits, kits, each(Mode.all), split_bundles) == ["ab", "cd", "ef", "wx", "yz"]
}

test "a part that's split off is split again in the same step" {
  owned = ["abcdefghi", "abcdef", "abcdef", "abcdef", "abc", "abc"]
  expect reshaped(owned, ["abcdefghi"], :lenient, split_bundles) == ["abc", "def", "ghi"]
}

test "where grants are rationed, a split stops after a dozen cuts" {
  rows = rows_of("ab ac ad ae af ag ah ai aj ak al am an ao ap".words().list())
  var draft = Draft.new(rows, Policy { ..policy, max_per_owner: 2 }, :strict)
  for row in rows { draft.add(row.items) }
  split_off(edit draft, bits_of("a"))
  expect draft.bundles.count(bundle => bundle.count() == 2) == 3
}

test "a step gives up on costly tries after 48 in a row that save nothing, but not on others" {
  rows = rows_of(["abcd"])
  var draft = Draft.new(rows, policy, :strict), tries = Tries {}, made = 0
  for _ in 0..47 {
    tries.run(edit draft, true, (edit _tried) => {})
  }

  tries.run(edit draft, true, (edit tried) => { tried.add(bits_of("abcd")) })
  for _ in 0..100 {
    tries.run(edit draft, true, (edit _tried) => { made += 1 })
  }

  expect made == 48

  tries.run(edit draft, false, (edit _tried) => { made += 1 })
  expect made == 49
}
