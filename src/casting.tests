import random

fn spelled(casts: [Cast]) -> List<Text> {
  casts.map(cast => cast.map(animal => animal.name).join(" "))
}

fn offered(star: Species?, present: [Species], works: fn(Cast) -> Bool) -> List<Cast> {
  choose(pairs(star, present), star, works)
}

test "he starts from the present cast, and puts nobody but the star in three pairs" {
  expect spelled(offered(none, [], _ => true))
    == ["ant bear", "ant cat", "bear cat", "crow dog", "crow donkey"]
  expect spelled(offered(none, [:wolf, :fox], _ => true))
    == ["fox wolf", "ant fox", "ant wolf", "bear cat", "bear crow"]
  expect spelled(offered(:hare, [:wolf, :fox], _ => true))
    == ["fox hare", "hare wolf", "ant hare", "bear hare", "cat hare"]
}

test "he turns to threes only if no pair works" {
  expect spelled(offered(none, [], cast => cast.size == 3 or cast == [:stork, :wolf]))
    == ["stork wolf"]
  expect spelled(offered(none, [:stork, :wolf], cast => cast.size == 3))
    == ["crow lion stork", "crow lion wolf", "crow stork wolf", "lion stork wolf"]
  expect spelled(offered(:stork, [], cast => cast.size == 3))
    == ["crow lion stork", "crow stork wolf", "lion stork wolf"]
  expect spelled(offered(:owl, [], cast => cast.size == 3))
    == ["crow lion owl", "crow owl stork", "crow owl wolf", "lion owl stork", "lion owl wolf"]
  expect offered(none, [], _ => false).is_empty()
}

type Rarity = Int where 1 <= it <= 12

// Stands in for the search: about one pair in `rarity` works.
fn is_lucky(cast: Cast, seed: u16, rarity: Rarity) -> Bool {
  [first, second] = cast else return false
  var rng = random.new(u64((Int(seed) * 18 + Int(first)) * 18 + Int(second)))
  rng.below(rarity) == 0
}

test "he offers the pairs that trying them one at a time would" (
  star: Species?,
  present: List<Species>,
  seed: u16,
  rarity: Rarity,
) {
  var expected = List<Cast>(), used = List<Species>()
  for shared_count in [2, 1, 0] {
    for first in Species.all {
      for second in Species.all {
        pair: Cast = [first, second]
        if first.name >= second.name or not is_lucky(pair, seed, rarity) { continue }
        if Int(present.has(first)) + Int(present.has(second)) != shared_count { continue }
        if star is some(animal) and not pair.has(animal) { continue }
        if pair.any(animal => used.count(other => other == animal) == 2) { continue }
        used.append(pair.filter(animal => star != animal))
        expected.push(pair)
      }
    }
  }

  expect offered(star, present, cast => is_lucky(cast, seed, rarity)) == expected.first_items(5)
}

test "a pair works if it has a story about the star" {
  flattery = Moral { conduct: :heed_flattery, outcome: :lose_food }
  expect spelled(find(flattery, :crow, [:fox, :crow], 1200))
    == ["crow fox", "cat crow", "crow hare", "crow wolf"]
  expect find(flattery, :owl, [:fox, :crow], 50).is_empty()
}
