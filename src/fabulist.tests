import ./conduct { Conduct }
import ./outcomes { Outcome }
import ./plotting { plots_for_two }
import ./samples { fox_and_crow }

const protector = Moral { conduct: :demand_protector, outcome: :lose_freedom }

test "he finds the old fable, whichever animal is named first" {
  flattery = Moral { conduct: :heed_flattery, outcome: :lose_food }
  fables = Repertoire([:fox, :crow], 1500).fables(flattery)
  expect Set.of(fables[0].tale.plot.roles) == Set.of(fox_and_crow().roles)
  expect fables[0].tale.steps.size == 3
  expect Repertoire([:crow, :fox], 1500).fables(flattery) == fables
}

test "he finds short and different stories about a protector" {
  fables = Repertoire([:sheep, :wolf, :lion], 1500).fables(protector)
  expect fables.size > 1
  expect fables.all(fable => dealing_count(fable.tale) <= max_dealings)
  expect Set.of(fables.map(fable => outline(fable.tale))).size == fables.size
}

test "he finds none if nobody is strong enough to bully, or there's nobody to deal with" {
  expect Repertoire([:mouse, :frog, :ant], 500).fables(protector).is_empty()
  expect Repertoire([:lion], 500).fables(protector).is_empty()
  expect Repertoire([:lion, :lion], 500).fables(protector).is_empty()
  expect Repertoire([], 500).fables(protector).is_empty()
}

test "nobody plays two parts, or a nature that isn't theirs" (
  cast: List<Species>,
  conduct: Conduct,
  outcome: Outcome,
) {
  repertoire = Repertoire(cast, 40)
  polished = repertoire.fables(Moral { conduct, outcome }).map(fable => fable.tale)
  for tale in repertoire.tales + polished {
    roles = tale.plot.roles
    expect Set.of(roles.map(role => role.species)).size == roles.size
    expect roles.all(role => cast.has(role.species) and role.species.natures.has(role.nature))
  }
}

test "he suggests just the outcomes that he has stories for" {
  repertoire = Repertoire([:fox, :crow], 300)
  conduct = each(Conduct.lie, :break_word, :demand_protector)
  expect repertoire.outcomes_of(conduct, none)
    == Outcome.all.filter(outcome => not repertoire.fables(Moral { conduct, outcome }).is_empty())
}

test "the plots for two take in every one that he tries" {
  var rng = random.new(1)
  troupe: List<Species> = each([:crow, :fox], [:lion, :mouse], [:bear, :wolf])
  dreamed = List.filled_by(500, _ => dream_up(edit rng, troupe))
  for plot in dreamed + Repertoire(troupe, 250).tales.map(tale => tale.plot) {
    expect plots_for_two(plot.roles[0], plot.roles[1]).has(plot)
  }
}
