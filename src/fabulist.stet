// The fabulist's search. He lets the animals play out many plots for a cast, and keeps the stories
// that prove the moral.
import random
import ./animals { Species }
import ./conduct { Conduct }
import ./dealings { Kind, Move }
import ./morals { Fable, Moral, attach, fables_at }
import ./outcomes { Outcome }
import ./plots { Plot }
import ./plotting { dream_up, with_each_mishap }
import ./polishing { dealing_count, flaws, max_dealings, polish }
import ./tales { Tale }

// How many of the stories that prove a moral are worth polishing.
const shortlist_size = 150

// For this many plots that he dreams up, he revisits one story with each kind of conduct.
const attempts_per_revisit = 250

// The short stories that the fabulist has worked out for one cast.
pub type Repertoire { pub readonly cast: List<Species>, tales: List<Tale> }
  claim every tale in @tales { tale.plot.is_cast_from(@cast) }

// The same cast always gives the same repertoire, in whatever order it's named.
pub fn Repertoire.new(cast: [Species], attempts: Size) -> Repertoire {
  claim result.cast == cast

  var repertoire = Repertoire { cast, tales: [] }
  troupe = Species.all.filter(species => cast.has(species))
  if troupe.size < 2 { return repertoire }

  // This seed and the order of the draws in `dream_up` fix every story that he tells.
  var rng = random.new(1), seen = Set<Plot>()
  for _ in 0..attempts { repertoire.try_plot(dream_up(edit rng, troupe), edit seen) }

  // Chance alone seldom pairs rare conduct with the right mishap, least of all in a large cast. So
  // he goes back to the shortest stories with each kind of conduct, and tries every mishap on them.
  for conduct in Conduct.all {
    for plot in repertoire.shortest_with(conduct, attempts / attempts_per_revisit) {
      for varied in with_each_mishap(plot) { repertoire.try_plot(varied, edit seen) }
    }
  }

  repertoire
}

fn Repertoire.try_plot(edit self, plot: Plot, edit seen: Set<Plot>) {
  proved require plot.is_cast_from(@cast)

  claim @cast == old @cast

  if seen.has(plot) { return }
  seen.add(plot)
  tale = Tale(plot)
  if is_tellable(tale) { @tales.push(tale) }
}

// Whether a story has something in it, and is short enough to tell.
pub fn is_tellable(tale: Tale) -> Bool { 1 <= dealing_count(tale) <= max_dealings }

fn Repertoire.shortest_with(self, conduct: Conduct, count: Size) -> List<Plot> {
  claim every plot in result { plot.is_cast_from(@cast) }

  var found = List<(Int, Plot)>()
  for tale in @tales {
    // Without this, the search gets lost among the claims on a Tale.
    invariant every each in found { each.1.is_cast_from(@cast) }

    if tale.steps.any(step => step.act() is some(act) and conduct.includes(act)) {
      found.push((tale.steps.size, tale.plot))
    }
  }

  found.sort_by_int(((length, _)) => length)
  found.first_items(count).map(((_, plot)) => plot)
}

// The stories that prove this moral, with the best first, and no two with the same events.
pub fn Repertoire.fables(self, moral: Moral) -> List<Fable> {
  claim every fable in result { fable.moral == moral and fable.tale.plot.is_cast_from(@cast) }

  found = @tales.filter_map(tale => attach(tale, moral))
  drafts = best_first(found)
  prove every draft in drafts { draft.moral == moral and draft.tale.plot.is_cast_from(@cast) }
  polished = drafts.first_items(shortlist_size).map(draft => polish(draft))

  // Without this step, the search gets lost among the claims on a Fable.
  prove every fable in polished { fable.tale.plot.is_cast_from(@cast) }
  without_repeats(best_first(polished))
}

// Those that are about the star. They're picked out last, so that a star never brings in a story
// that he wouldn't otherwise tell, and because polishing can change a story's hero.
pub fn Repertoire.fables_about(self, moral: Moral, star: Species?) -> List<Fable> {
  @fables(moral).filter(fable => fable.is_about(star))
}

pub fn Repertoire.has_story(self, moral: Moral, star: Species?) -> Bool {
  not @fables_about(moral, star).is_empty()
}

// What he could show to come of this conduct in the star, in the order of the list of outcomes.
pub fn Repertoire.outcomes_of(self, conduct: Conduct, star: Species?) -> List<Outcome> {
  // One quick pass finds every outcome that some story proves of anyone. With no star that's the
  // answer, since polishing never loses a moral.
  var found = Set<Outcome>()
  for tale in @tales {
    for at in 0..tale.steps.size {
      fables =
        fables_at(tale, at, moral => moral.conduct == conduct and not found.has(moral.outcome))
      for fable in fables { found.add(fable.moral.outcome) }
    }
  }

  // A star's stories may all miss the shortlist, or get another hero as they're polished. So with a
  // star, only the full search can say whether `tell` would give one.
  Outcome.all.filter(outcome => {
    found.has(outcome) and (star is none or @has_story(Moral { conduct, outcome }, star))
  })
}

fn best_first(take fables: List<Fable>) -> List<Fable> {
  claim every fable in result { (old fables).has(fable) }

  fables.sort_by_int(flaws)
  fables
}

fn without_repeats(fables: [Fable]) -> List<Fable> {
  claim every fable in result { fables.has(fable) }

  var seen = Set<List<(Species, Kind, Move)>>(), distinct = List<Fable>()
  for fable in fables {
    events = outline(fable.tale)
    if not seen.has(events) { distinct.push(fable) }
    seen.add(events)
  }

  distinct
}

fn outline(tale: Tale) -> List<(Species, Kind, Move)> {
  acts = tale.steps.filter_map(step => step.act())
  acts.map(act => (tale.plot.roles[act.actor()].species, act.deal.kind, act.move))
}
