// What the fabulist decides before a story begins: who is in it, how things stand, and one turn of
// fortune. The animals do the rest.
import ./animals { Nature, Species }
import ./dealings { Seat, max_players }
import ./minds { Mind }
import ./scene { Lot, Scene }

// How an animal starts out. Unless this says otherwise, it has a home and one portion of food.
pub type Start =
  | settled
  | well_stocked
  | hungry
  | homeless
  | netted
  | held_by(Seat)
  | menaced_by(Seat)

pub data Role { species: Species, nature: Nature, start: Start = :settled }

pub type Mishap = net | storm | flood

// A mishap that strikes once, when nobody has anything more to do. A storm strikes the home that
// the victim started with, whoever lives there by then, so that it doesn't follow anyone about.
pub data Fortune { mishap: Mishap, victim: Seat }

// The scene after the mishap, or none if it would change nothing.
pub fn Fortune.strike(self, scene: Scene) -> Scene? {
  var next = scene
  match @mishap {
    :net => next.ensnare(@victim)
    :flood => next.lots[@victim].food = 0
    :storm => for edit lot in next.lots {
      if lot.home == @victim {
        lot.home = none
        lot.is_guest = false
      }
    }
  }

  if next == scene { none } else { next }
}

pub type Roles = List<Role> where it.size <= max_players

pub data Plot { roles: Roles, has_basket: Bool = false, fortune: Fortune? = none }

pub spec fn Plot.adds_nobody_to(self, other: Plot) -> Bool {
  every role in @roles {
    any original in other.roles { original.species == role.species }
  }
}

pub spec fn Plot.is_cast_from(self, cast: [Species]) -> Bool {
  every role in @roles { cast.has(role.species) }
}

pub fn Plot.opening_scene(self) -> Scene {
  var lots = [Lot {}; max_players]
  for seat, role in @roles {
    lots[seat] = Lot { strength: role.species.strength, home: seat }
  }

  for seat, role in @roles {
    match role.start {
      :settled => {}
      :well_stocked => lots[seat].food = 2
      :hungry => lots[seat].food = 0
      :homeless => lots[seat].home = none
      :netted => lots[seat].is_netted = true
      :held_by(master) => lots[seat].master = master
      :menaced_by(bully) => {
        lots[seat].menace = bully
        lots[seat].treated_by[bully] = :wronged
        lots[bully].reputation = :fierce
      }
    }
  }

  Scene { player_count: @roles.size, lots, has_basket: @has_basket }
}

pub fn Plot.mind(self, seat: Seat) -> Mind {
  require seat < @roles.size

  var mind = Mind { seat, nature: @roles[seat].nature }
  if mind.nature.is_shrewd {
    for other, role in @roles { mind.insight[other] = role.nature }
  }

  mind
}
