// Small helpers for the tests of several modules. Their plots and stories are in samples.tests.
import ./conduct { Conduct }
import ./dealings { Seat }
import ./layout { Page }
import ./morals { Fable, Moral, attach, fables_at }
import ./outcomes { Outcome }
import ./plots { Plot }
import ./scene { Lot, Scene }
import ./tales { Tale }

// The wanted morals that a story proves, in the order of the steps that they hang on.
pub fn fables_in(tale: Tale, is_wanted: fn(Moral) -> Bool) -> List<Fable> {
  var fables = List<Fable>()
  for at in 0..tale.steps.size { fables.append(fables_at(tale, at, is_wanted)) }
  fables
}

pub fn fables_with_outcome(outcome: Outcome, tales: [Tale]) -> List<Fable> {
  tales.flat_map(tale => fables_in(tale, moral => moral.outcome == outcome))
}

// The story with a moral that the test knows it to prove.
pub fn fable_of(tale: Tale, conduct: Conduct, outcome: Outcome) -> Fable {
  attach(tale, Moral { conduct, outcome }) else panic("the story should prove the moral")
}

// Whom the plot's story proves this moral of, if it does.
pub fn hero_of(plot: Plot, conduct: Conduct, outcome: Outcome) -> Seat? {
  attach(Tale(plot), Moral { conduct, outcome })?.hero
}

// A page as one line, so that a test needn't know where its lines break.
pub fn run_together(page: Page) -> Text { page.lines.join(" ").words().list().join(" ") }

// A scene with two animals in it.
pub fn pair(first: Lot, second: Lot) -> Scene {
  Scene { player_count: 2, lots: [first, second, Lot {}, Lot {}] }
}
