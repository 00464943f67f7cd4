// What makes one fable better than another, and how to cut what a fable doesn't need.
import ./dealings { Seat, max_players }
import ./morals { Fable, attach }
import ./plots { Mishap, Plot, Role, Start }
import ./tales { Tale }

// A dealing has two or three moves, so this keeps a fable to about a page.
pub const max_dealings = 5

pub fn dealing_count(tale: Tale) -> Int {
  tale.steps.count(step => step.act()?.move is some(:propose))
}

// How much there is to dislike in a fable. The best have parts for the whole cast, stay with the
// hero and the one fault, and need little setting up.
pub fn flaws(fable: Fable) -> Int {
  tale = fable.tale
  roles = tale.plot.roles
  proposals = tale.steps.filter_map(step => step.act()).filter(act => act.move is :propose)
  asides = proposals.count(act => act.actor() != fable.hero and act.target() != fable.hero)
  other_misdeeds = proposals.count(act => {
    act.actor() == fable.hero
      and act.deal.kind.manner is :trick | :threat
      and not fable.moral.conduct.includes(act)
  })

  var players = 0
  for seat in 0..roles.size {
    if takes_part(tale, seat) { players += 1 }
  }

  6 * (max_players - players)
    + 5 * asides
    + 6 * other_misdeeds
    + 2 * (proposals.size - 2).abs()
    + 2 * roles.count(role => role.start is not :settled)
    + roles.count(role => role.nature != role.species.natures[0])
    + if tale.plot.mishap is none { 0 } else { 2 }
}

fn takes_part(tale: Tale, seat: Seat) -> Bool {
  tale.steps.any(step => step.act()?.actor() == seat) or is_oppressor(tale.plot, seat)
}

fn is_oppressor(plot: Plot, seat: Seat) -> Bool {
  plot.roles.any(role => role.start == :menaced_by(seat) or role.start == :held_by(seat))
}

// An animal that only answers the others may stay even if the moral could do without it, since the
// cast was picked to be in the story. One with business of its own has to be needed.
fn may_be_cut(tale: Tale, seat: Seat) -> Bool {
  acts = tale.steps.filter_map(step => step.act()).filter(act => act.actor() == seat)
  not is_oppressor(tale.plot, seat) and (acts.is_empty() or acts.any(act => act.move is :propose))
}

// How many things there are in a plot that polishing might cut.
spec fn clutter(plot: Plot) -> Int {
  claim result >= 0

  plot.roles.size
    + plot.roles.count(role => role.start is not :settled)
    + Int(plot.has_basket)
    + Int(plot.mishap is not none)
}

// Simplifies the plot for as long as the story still proves its moral.
pub fn polish(draft: Fable) -> Fable {
  claim result.moral == draft.moral and result.tale.plot.adds_nobody_to(draft.tale.plot)

  var fable = draft
  while first_simplification(fable) is some(simpler) {
    decreases clutter(fable.tale.plot)

    fable = simpler
  }

  fable
}

fn first_simplification(fable: Fable) -> Fable? {
  claim if result is some(simpler) {
    simpler.moral == fable.moral and simpler.tale.plot.adds_nobody_to(fable.tale.plot)
  }

  claim if result is some(simpler) { clutter(simpler.tale.plot) < clutter(fable.tale.plot) }

  for plot in simpler_plots(fable.tale) {
    tale = Tale(plot)
    if dealing_count(tale) > dealing_count(fable.tale) { continue }
    if attach(tale, fable.moral) is some(simpler) { return simpler }
  }

  none
}

// Each of these has one thing fewer than the tale's own plot.
fn simpler_plots(tale: Tale) -> List<Plot> {
  claim every simpler in result { simpler.adds_nobody_to(tale.plot) }
  claim every simpler in result { clutter(simpler) < clutter(tale.plot) }

  plot = tale.plot
  var plots = List<Plot>()
  if plot.mishap is not none { plots.push(Plot { ..plot, mishap: none }) }
  if plot.has_basket { plots.push(Plot { ..plot, has_basket: false }) }
  for seat, role in plot.roles {
    if may_be_cut(tale, seat) { plots.push(without_seat(plot, seat)) }
    if role.start is not :settled {
      plots.push(recast(plot, seat, Role { ..role, start: :settled }))
    }
  }

  plots
}

fn recast(plot: Plot, seat: Seat, role: Role) -> Plot {
  var changed = plot
  changed.roles[seat] = role
  changed
}

// Nobody may be held or menaced by the animal that goes.
fn without_seat(plot: Plot, gone: Seat) -> Plot {
  claim result.adds_nobody_to(plot)
  claim if gone < plot.roles.size { clutter(result) < clutter(plot) }

  var roles = List<Role>()
  for seat, role in plot.roles {
    invariant roles.size == seat - Int(gone < seat)
    invariant roles.count(each => each.start is not :settled)
      <= plot.roles[..seat].count(each => each.start is not :settled)

    start: Start = match role.start {
      :held_by(other) if other > gone => :held_by(other - 1)
      :menaced_by(other) if other > gone => :menaced_by(other - 1)
      else => role.start
    }

    if seat != gone { roles.push(Role { ..role, start }) }
  }

  mishap: Mishap? = match plot.mishap {
    some(due) if due.victim == gone => none
    some(due) if due.victim > gone => Mishap { ..due, victim: due.victim - 1 }
    else => plot.mishap
  }

  Plot { roles, has_basket: plot.has_basket, mishap }
}
