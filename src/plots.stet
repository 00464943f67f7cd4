// What the fabulist decides before a story begins: who is in it, how things stand, and one
// mishap. The animals do the rest.
import ./animals { Nature, Species }
import ./dealings { Seat, max_players }
import ./minds { Mind }
import ./scene { Lot, Scene, Standing }

// How an animal starts out. Unless this says otherwise, it has a home and one portion of food.
pub type Start =
  | settled
  | well_stocked
  | hungry
  | homeless
  | netted
  | held_by(Seat)
  | menaced_by(Seat)

pub data Role { species: Species, nature: Nature, start: Start = :settled }

pub type MishapKind = net | storm | flood

// Bad luck that strikes once, when nobody has anything more to do. A storm strikes the home that
// the victim started with, whoever lives there by then, so that it doesn't follow anyone about.
pub data Mishap { kind: MishapKind, victim: Seat }

// The scene after the mishap, or none if it would change nothing.
pub fn Mishap.strike(self, scene: Scene) -> Scene? {
  // Only a flood takes food, and only its victim's.
  claim if result is some(after) {
    every seat: Seat {
      after.lots[seat].food
        == if @kind is :flood and seat == @victim { 0 } else { scene.lots[seat].food }
    }
  }

  var next = scene
  match @kind {
    :net => next.ensnare(@victim)
    :flood => next.lots[@victim].food = 0
    :storm => for edit lot in next.lots {
      if lot.home == @victim {
        lot.home = none
        lot.is_guest = false
      }
    }
  }

  if next == scene { none } else { next }
}

pub type Roles = List<Role> where it.size <= max_players

pub data Plot { roles: Roles, has_basket: Bool = false, mishap: Mishap? = none }

pub spec fn Plot.adds_nobody_to(self, other: Plot) -> Bool {
  every role in @roles {
    any original in other.roles { original.species == role.species }
  }
}

pub spec fn Plot.is_cast_from(self, cast: [Species]) -> Bool {
  every role in @roles { cast.has(role.species) }
}

// Whether two plots differ only in the mishap to come, and in natures that this animal doesn't
// know.
pub spec fn Plot.looks_like(self, other: Plot, seat: Seat) -> Bool {
  seat < @roles.size
    and other.roles.size == @roles.size
    and other.has_basket == @has_basket
    and every at, role in @roles {
      is_known = at == seat or @roles[seat].nature.is_shrewd
      other.roles[at].species == role.species
        and other.roles[at].start == role.start
        and (other.roles[at].nature == role.nature or not is_known)
    }
}

// One animal's lot once the first `count` roles have had their starts. No nature comes into it.
pub spec fn Plot.opening_lot(self, seat: Seat, count: Int) -> Lot {
  role = @roles.get(seat)
    else return Lot { reputation: if @is_feared(seat, count) { :known_bully } else { :good } }
  start: Start = if seat < count { role.start } else { :settled }
  var treated_by = [Standing.even; max_players]
  if start is :menaced_by(bully) { treated_by[bully] = :wronged }
  Lot {
    strength: role.species.strength,
    food: if start is :well_stocked { 2 } else if start is :hungry { 0 } else { 1 },
    home: if start is :homeless { none } else { seat },
    is_netted: start is :netted,
    master: if start is :held_by(master) { master } else { none },
    menace: if start is :menaced_by(bully) { bully } else { none },
    reputation: if @is_feared(seat, count) { :known_bully } else { :good },
    treated_by,
  }
}

spec fn Plot.is_feared(self, seat: Seat, count: Int) -> Bool {
  any at, role in @roles { at < count and role.start == :menaced_by(seat) }
}

pub fn Plot.opening_scene(self) -> Scene {
  claim result == Scene { player_count: @roles.size, lots: result.lots, has_basket: @has_basket }
  claim every seat: Seat { result.lots[seat] == @opening_lot(seat, @roles.size) }

  var lots = [Lot {}; max_players]
  for seat, role in @roles {
    invariant every each: Seat {
      lots[each] == if each < seat { @opening_lot(each, 0) } else { Lot {} }
    }

    lots[seat] = Lot { strength: role.species.strength, home: seat }
  }

  for seat, role in @roles {
    invariant every each: Seat { lots[each] == @opening_lot(each, seat) }

    match role.start {
      :settled => {}
      :well_stocked => lots[seat].food = 2
      :hungry => lots[seat].food = 0
      :homeless => lots[seat].home = none
      :netted => lots[seat].is_netted = true
      :held_by(master) => lots[seat].master = master
      :menaced_by(bully) => {
        lots[seat].menace = bully
        lots[seat].treated_by[bully] = :wronged
        lots[bully].reputation = :known_bully
      }
    }
  }

  Scene { player_count: @roles.size, lots, has_basket: @has_basket }
}

pub fn Plot.mind(self, seat: Seat) -> Mind {
  require seat < @roles.size

  // A sly or wise animal knows every nature as it is, and the rest know none but their own.
  claim result.seat == seat and result.nature == @roles[seat].nature
  claim every other: Seat {
    result.insight[other] == if result.nature.is_shrewd { @roles.get(other)?.nature } else { none }
  }

  var mind = Mind { seat, nature: @roles[seat].nature }
  if mind.nature.is_shrewd {
    for other, role in @roles { mind.insight[other] = role.nature }
  }

  mind
}
