// The fabulist's search. He dreams up plots for a cast, lets the animals play each one out, and
// keeps the stories that prove the moral.
import random
import ./animals { Species }
import ./conduct { Conduct }
import ./dealings { Kind, Move, Seat, max_players }
import ./morals { Fable, Moral, attach, fables_at }
import ./outcomes { Outcome }
import ./plots { Mishap, MishapKind, Plot, Role, Start }
import ./polishing { dealing_count, flaws, max_dealings, polish }
import ./tales { Tale }

// How many of the stories that prove a moral are worth polishing.
const shortlist_size = 150

// For this many plots that he dreams up, he revisits one story with each kind of conduct.
const attempts_per_revisit = 250

// The short stories that the fabulist has worked out for one cast.
pub type Repertoire { pub readonly cast: List<Species>, tales: List<Tale> }
  claim every tale in @tales { tale.plot.is_cast_from(@cast) }

// The same cast always gives the same repertoire, in whatever order it's named.
pub fn Repertoire.new(cast: [Species], attempts: Size) -> Repertoire {
  claim result.cast == cast

  var repertoire = Repertoire { cast, tales: [] }
  troupe = Species.all.filter(species => cast.has(species))
  if troupe.size < 2 { return repertoire }

  var rng = random.new(1), seen = Set<Plot>()
  for _ in 0..attempts { repertoire.try_plot(dream_up(edit rng, troupe), edit seen) }

  // Chance alone seldom pairs rare conduct with the right mishap, least of all in a large cast. So
  // he goes back to the shortest stories with each kind of conduct, and tries every mishap on them.
  for conduct in Conduct.all {
    for plot in repertoire.shortest_with(conduct, attempts / attempts_per_revisit) {
      for victim in 0..plot.roles.size {
        for kind in MishapKind.all {
          repertoire.try_plot(Plot { ..plot, mishap: Mishap { kind, victim } }, edit seen)
        }
      }
    }
  }

  repertoire
}

fn Repertoire.try_plot(edit self, plot: Plot, edit seen: Set<Plot>) {
  proved require plot.is_cast_from(@cast)

  claim @cast == old @cast

  if seen.has(plot) { return }
  seen.add(plot)
  tale = Tale(plot)
  if is_tellable(tale) { @tales.push(tale) }
}

// Whether a story has something in it, and is short enough to tell.
pub fn is_tellable(tale: Tale) -> Bool { 1 <= dealing_count(tale) <= max_dealings }

fn Repertoire.shortest_with(self, conduct: Conduct, count: Size) -> List<Plot> {
  claim every plot in result { plot.is_cast_from(@cast) }

  var found = List<(Int, Plot)>()
  for tale in @tales {
    // Without this, the search gets lost among the claims on a Tale.
    invariant every each in found { each.1.is_cast_from(@cast) }

    if tale.steps.any(step => step.act() is some(act) and conduct.includes(act)) {
      found.push((tale.steps.size, tale.plot))
    }
  }

  found.sort_by_int(((length, _)) => length)
  found.first_items(count).map(((_, plot)) => plot)
}

fn dream_up(edit rng: random.Rng, troupe: [Species]) -> Plot {
  require troupe.size >= 2

  claim result.is_cast_from(troupe)

  // The larger of two draws, since there are more ways to arrange a larger company.
  most = min(troupe.size, max_players)
  count = max(rng.between(2, most), rng.between(2, most))
  var waiting = copy troupe, roles = List<Role>()
  for seat in 0..count {
    species = waiting.remove(rng.below(waiting.size))
    other = (seat + 1 + rng.below(count - 1)) % count
    roles.push(Role {
      species,
      nature: species.natures[rng.below(3)],
      start: draw_start(edit rng, other),
    })
  }

  for seat in 0..count {
    if roles[seat].start is :held_by(other) | :menaced_by(other)
        and not can_oppress(roles[other], roles[seat]) {
      roles[seat].start = :settled
    }
  }

  mishap = Mishap { kind: MishapKind.all[rng.below(MishapKind.all.size)], victim: rng.below(count) }

  Plot { roles, has_basket: rng.chance(0.1), mishap: if rng.chance(0.65) { mishap } else { none } }
}

fn draw_start(edit rng: random.Rng, other: Seat) -> Start {
  match rng.below(12) {
    0 | 1 => :well_stocked
    2 | 3 => :hungry
    4 => :homeless
    5 => :netted
    6 => :held_by(other)
    7 => :menaced_by(other)
    else => :settled
  }
}

fn can_oppress(oppressor: Role, victim: Role) -> Bool {
  oppressor.species.strength.exceeds(victim.species.strength)
    and oppressor.start is :settled | :well_stocked | :hungry | :homeless
    and not (victim.start is :menaced_by(_) and oppressor.nature.is_honest)
}

// Every plot that he could dream up for two animals, in these seats and with these natures.
pub fn plots_for_two(first: Role, second: Role) -> List<Plot> {
  var mishaps: List<Mishap?> = [none]
  for kind in MishapKind.all {
    for victim in 0..2 { mishaps.push(Mishap { kind, victim }) }
  }

  var plots = List<Plot>()
  for one in with_each_start(first, other: 1) {
    for other in with_each_start(second, other: 0) {
      if not can_start(one, beside: other) or not can_start(other, beside: one) { continue }
      for has_basket in [false, true] {
        for mishap in mishaps { plots.push(Plot { roles: [one, other], has_basket, mishap }) }
      }
    }
  }

  plots
}

fn with_each_start(role: Role, other: Seat) -> List<Role> {
  [
    Start.settled,
    :well_stocked,
    :hungry,
    :homeless,
    :netted,
    :held_by(other),
    :menaced_by(other),
  ].map(start => Role { ..role, start })
}

fn can_start(role: Role, beside: Role) -> Bool {
  role.start is not :held_by(_) | :menaced_by(_) or can_oppress(beside, role)
}

// The stories that prove this moral, with the best first, and no two with the same events.
pub fn Repertoire.fables(self, moral: Moral) -> List<Fable> {
  claim every fable in result { fable.moral == moral and fable.tale.plot.is_cast_from(@cast) }

  found = @tales.filter_map(tale => attach(tale, moral))
  drafts = best_first(found)
  prove every draft in drafts { draft.moral == moral and draft.tale.plot.is_cast_from(@cast) }
  polished = drafts.first_items(shortlist_size).map(draft => polish(draft))
  without_repeats(best_first(polished))
}

// Those that are about the star. They're picked out last, so that a star never brings in a story
// that he wouldn't otherwise tell, and because polishing can change a story's hero.
pub fn Repertoire.fables_about(self, moral: Moral, star: Species?) -> List<Fable> {
  @fables(moral).filter(fable => fable.is_about(star))
}

pub fn Repertoire.has_story(self, moral: Moral, star: Species?) -> Bool {
  not @fables_about(moral, star).is_empty()
}

// What he could show to come of this conduct in the star, in the order of the list of outcomes.
pub fn Repertoire.outcomes_of(self, conduct: Conduct, star: Species?) -> List<Outcome> {
  var found = Set<Outcome>()
  for tale in @tales {
    for at in 0..tale.steps.size {
      fables =
        fables_at(tale, at, moral => moral.conduct == conduct and not found.has(moral.outcome))
      for fable in fables { found.add(fable.moral.outcome) }
    }
  }

  Outcome.all.filter(outcome => {
    found.has(outcome) and (star is none or @has_story(Moral { conduct, outcome }, star))
  })
}

fn best_first(take fables: List<Fable>) -> List<Fable> {
  claim every fable in result { (old fables).has(fable) }

  fables.sort_by_int(flaws)
  fables
}

fn without_repeats(fables: [Fable]) -> List<Fable> {
  claim every fable in result { fables.has(fable) }

  var seen = Set<List<(Species, Kind, Move)>>(), distinct = List<Fable>()
  for fable in fables {
    events = outline(fable.tale)
    if not seen.has(events) { distinct.push(fable) }
    seen.add(events)
  }

  distinct
}

fn outline(tale: Tale) -> List<(Species, Kind, Move)> {
  acts = tale.steps.filter_map(step => step.act())
  acts.map(act => (tale.plot.roles[act.actor()].species, act.deal.kind, act.move))
}
