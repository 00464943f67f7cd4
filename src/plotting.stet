// Makes the plots that the fabulist tries: by chance, by varying one, or by listing them all.
import random
import ./animals { Species }
import ./dealings { Seat, max_players }
import ./plots { Mishap, MishapKind, Plot, Role, Start }

// The order of the random draws here and in `draw_start` fixes every story that he tells. Adding,
// removing or moving one changes all the plots that follow, even if its result isn't used. So does
// reordering a table or a type that's drawn from.
pub fn dream_up(edit rng: random.Rng, troupe: [Species]) -> Plot {
  require troupe.size >= 2

  claim result.is_cast_from(troupe)

  // The larger of two draws, since there are more ways to arrange a larger company.
  most = min(troupe.size, max_players)
  count = max(rng.between(2, most), rng.between(2, most))
  var waiting = copy troupe, roles = List<Role>()
  for seat in 0..count {
    species = waiting.remove(rng.below(waiting.size))
    other = (seat + 1 + rng.below(count - 1)) % count
    roles.push(Role {
      species,
      nature: species.natures[rng.below(3)],
      start: draw_start(edit rng, other),
    })
  }

  for seat in 0..count {
    if not can_start(roles, seat) { roles[seat].start = :settled }
  }

  mishap = Mishap { kind: MishapKind.all[rng.below(MishapKind.all.size)], victim: rng.below(count) }
  Plot { roles, has_basket: rng.chance(0.1), mishap: if rng.chance(0.65) { mishap } else { none } }
}

fn draw_start(edit rng: random.Rng, other: Seat) -> Start {
  match rng.below(12) {
    0 | 1 => :well_stocked
    2 | 3 => :hungry
    4 => :homeless
    5 => :netted
    6 => :held_by(other)
    7 => :menaced_by(other)
    else => :settled
  }
}

// An animal can start out held or menaced only by a stronger one that's free and unafraid, and no
// honest animal is a menace.
fn can_start(roles: [Role], seat: Seat) -> Bool {
  role = roles[seat]
  :held_by(other) | :menaced_by(other) = role.start else return true
  oppressor = roles[other]
  oppressor.species.strength.exceeds(role.species.strength)
    and oppressor.start is :settled | :well_stocked | :hungry | :homeless
    and not (role.start is :menaced_by(_) and oppressor.nature.is_honest)
}

// The same plot with each mishap in turn. This order, too, decides which stories he tells first.
pub fn with_each_mishap(plot: Plot) -> List<Plot> {
  claim every varied in result { varied.roles == plot.roles }

  var plots = List<Plot>()
  for victim in 0..plot.roles.size {
    for kind in MishapKind.all { plots.push(Plot { ..plot, mishap: Mishap { kind, victim } }) }
  }

  plots
}

// Every plot that the functions above can make for two animals, in these seats and with these
// natures. Screening rules a pair out by them, so any that's missing here could lose a cast.
pub fn plots_for_two(first: Role, second: Role) -> List<Plot> {
  var mishaps: List<Mishap?> = [none]
  for kind in MishapKind.all {
    for victim in 0..2 { mishaps.push(Mishap { kind, victim }) }
  }

  var plots = List<Plot>()
  for one in with_each_start(first, other: 1) {
    for other in with_each_start(second, other: 0) {
      roles = [one, other]
      if not can_start(roles, 0) or not can_start(roles, 1) { continue }
      for has_basket in [false, true] {
        for mishap in mishaps { plots.push(Plot { roles: [one, other], has_basket, mishap }) }
      }
    }
  }

  plots
}

fn with_each_start(role: Role, other: Seat) -> List<Role> {
  [
    Start.settled,
    :well_stocked,
    :hungry,
    :homeless,
    :netted,
    :held_by(other),
    :menaced_by(other),
  ].map(start => Role { ..role, start })
}
