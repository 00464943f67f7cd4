import ./fabulist { Repertoire }
import ./helpers { fables_in }
import ./plots { Plot }

// Each moral that a plot proves, with the step that it hangs on.
fn lessons(plot: Plot) -> List<(Moral, Int)> {
  fables_in(Tale(plot), _ => true).map(fable => (fable.moral, fable.at))
}

test "animals with the same matchup act alike, and prove the same morals" (
  lineup: [Role; 2],
  pick: u16,
) {
  plots = plots_for_two(lineup[0], lineup[1])
  plot = plots[Int(pick) % plots.size]
  for first in [Species.hare, :cat, :bear] {
    for second in [Species.owl, :dog, :eagle] {
      stand_ins = [Role { ..lineup[0], species: first }, Role { ..lineup[1], species: second }]
      if matchup(stand_ins) != matchup(lineup) { continue }
      other_plots = plots_for_two(stand_ins[0], stand_ins[1])
      expect other_plots.size == plots.size
      other = other_plots[Int(pick) % plots.size]
      expect Tale(other).steps.map(step => step.event) == Tale(plot).steps.map(step => step.event)
      expect lessons(other) == lessons(plot)
    }
  }
}

test "he keeps the pairs that a search finds a story for, and rules out the others" {
  set_time_limit(120s)
  pairs: List<List<Species>> = [[:crow, :fox], [:lion, :mouse], [:frog, :mouse], [:ant, :bear]]
  repertoires = pairs.map(pair => Repertoire(pair, 20_000))
  for moral in [
    Moral { conduct: :heed_flattery, outcome: :lose_food },
    Moral { conduct: :bully, outcome: :make_enemy },
    Moral { conduct: :show_mercy, outcome: :win_friend },
    Moral { conduct: :demand_protector, outcome: :lose_freedom },
  ] {
    working = repertoires.filter(repertoire => repertoire.has_story(moral, none))
    expect promising(pairs, moral) == working.map(repertoire => repertoire.cast)
  }
}
