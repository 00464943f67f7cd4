// Rules out pairs of animals that have no story for a moral, far sooner than searching each would.
//
// What two animals do depends only on their natures and on which is the stronger. Many pairs share
// such a matchup, so he plays out every plot for it once, and the answer serves them all.
import ./animals { Nature, Species }
import ./fabulist { is_tellable }
import ./morals { Moral, attach }
import ./plots { Role }
import ./plotting { plots_for_two }
import ./tales { Tale }

// `advantage` is 1 if the first is the stronger, -1 if the second is, and otherwise 0.
data Matchup { first: Nature, second: Nature, advantage: Int }

fn matchup(lineup: [Role; 2]) -> Matchup {
  [first, second] = lineup
  advantage = (Int(first.species.strength) - Int(second.species.strength)).sign()
  Matchup { first: first.nature, second: second.nature, advantage }
}

// The pairs for which some plot proves the moral. His search may still fail to hit on that plot.
pub fn promising(pairs: [List<Species>], moral: Moral) -> List<List<Species>> {
  samples = Map.of(pairs.flat_map(lineups), lineup => (matchup(lineup), lineup)).values()
  verdicts = Map.of(samples, lineup => (matchup(lineup), can_prove(lineup, moral)))
  pairs.filter(pair => lineups(pair).any(lineup => verdicts.get(matchup(lineup)) == true))
}

// Each way to seat a pair and give them natures.
fn lineups(pair: List<Species>) -> List<[Role; 2]> {
  require pair.size == 2

  var all = List<[Role; 2]>()
  for nature in pair[0].natures {
    for other_nature in pair[1].natures {
      one = Role { species: pair[0], nature }
      other = Role { species: pair[1], nature: other_nature }
      all.extend([[one, other], [other, one]])
    }
  }

  all
}

fn can_prove(lineup: [Role; 2], moral: Moral) -> Bool {
  plots_for_two(lineup[0], lineup[1]).any(plot => {
    tale = Tale(plot)
    is_tellable(tale) and attach(tale, moral) is not none
  })
}
