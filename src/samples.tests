// Plots for the tests of several modules.
import random
import ./animals { Nature, Species }
import ./plots { Mishap, MishapKind, Plot, Role, Start }
import ./tales { Tale }

pub fn fox_and_crow() -> Plot {
  Plot {
    roles: [
      Role { species: :fox, nature: :sly, start: :hungry },
      Role { species: :crow, nature: :vain },
    ],
  }
}

pub fn lion_and_mouse() -> Plot {
  Plot {
    roles: [
      Role { species: :lion, nature: :kind },
      Role { species: :mouse, nature: :thrifty, start: :held_by(0) },
    ],
    mishap: Mishap { kind: :net, victim: 0 },
  }
}

pub fn sheep_and_protector() -> Plot {
  Plot {
    roles: [
      Role { species: :sheep, nature: :timid, start: :menaced_by(1) },
      Role { species: :wolf, nature: :sly },
      Role { species: :lion, nature: :proud },
    ],
  }
}

// The Lion lets the Mouse go, and then protects her from the Fox.
pub fn freed_and_protected() -> Plot {
  Plot {
    roles: [
      Role { species: :mouse, nature: :thrifty, start: :held_by(1) },
      Role { species: :lion, nature: :kind },
      Role { species: :fox, nature: :fierce },
    ],
  }
}

// The Mouse takes the Fox in, and he turns her out.
pub fn sly_guest() -> Plot {
  Plot {
    roles: [
      Role { species: :fox, nature: :sly, start: :homeless },
      Role { species: :mouse, nature: :kind },
    ],
  }
}

// Makes a plot of generated parts. Anyone may have any nature, and a reference to an empty seat or
// to oneself is dropped.
pub data AnyPlot { roles: [Role; 4], extra_players: Extras, has_basket: Bool, mishap: Mishap? }
pub type Extras = Int where 0 <= it <= 2

pub fn AnyPlot.plot(self) -> Plot {
  count = 2 + @extra_players
  var roles = copy @roles[..count]
  for seat in 0..count {
    if roles[seat].start is :held_by(other) | :menaced_by(other)
        and (other == seat or other >= count) {
      roles[seat].start = :hungry
    }
  }

  mishap = if @mishap is some(due) and due.victim < count { @mishap } else { none }
  Plot { roles, has_basket: @has_basket, mishap }
}

// A generated story, in which a listener has insisted on these lines and alternatives.
pub data AnyTale { any_plot: AnyPlot, insistences: Insistences }
pub type Insistences = List<(u8, u8)> where it.size <= 3

pub fn AnyTale.tale(self) -> Tale {
  var tale = Tale(@any_plot.plot())
  for (line, pick) in @insistences {
    if tale.steps.is_empty() { break }
    at = Int(line) % tale.steps.size
    alternatives = tale.alternatives(at)
    if not alternatives.is_empty() {
      tale = tale.insisting(at, alternatives[Int(pick) % alternatives.size])
    }
  }

  tale
}

// For morals that generated tales seldom prove. A Fox of this nature and start meets a Lion of each
// nature and a greedy Wolf, with each mishap. Each story comes with every change of one line.
pub fn tales_of(nature: Nature, start: Start) -> List<Tale> {
  var tales = List<Tale>()
  for lion_nature in Nature.all {
    roles: List<Role> = [
      Role { species: :fox, nature, start },
      Role { species: :lion, nature: lion_nature },
      Role { species: :wolf, nature: :greedy },
    ]
    for kind in MishapKind.all {
      for has_basket in [false, true] {
        tale = Tale(Plot { roles, has_basket, mishap: Mishap { kind, victim: 0 } })
        tales.push(tale)
        for at in 0..tale.steps.size {
          for choice in tale.alternatives(at) { tales.push(tale.insisting(at, choice)) }
        }
      }
    }
  }

  tales
}

// For losses that come some while after the conduct, which are rarer still. An Owl and a Stork of
// each nature meet a sly Fox and find a basket, and a flood strikes one of them.
pub fn flood_tales() -> List<Tale> {
  var tales = List<Tale>()
  for owl_nature in Nature.all {
    for stork_nature in Nature.all {
      for start in [Start.well_stocked, :hungry, :homeless] {
        roles: List<Role> = [
          Role { species: :owl, nature: owl_nature, start },
          Role { species: :stork, nature: stork_nature },
          Role { species: :fox, nature: :sly },
        ]
        for victim in 0..2 {
          tales.push(Tale(Plot {
            roles,
            has_basket: true,
            mishap: Mishap { kind: :flood, victim },
          }))
        }
      }
    }
  }

  tales
}

// For food that changes hands many times. A hungry Owl and a Wolf of each nature meet a Donkey who
// has food to spare, and find a basket.
pub fn basket_tales() -> List<Tale> {
  var tales = List<Tale>()
  for owl_nature in Nature.all {
    for wolf_nature in Nature.all {
      roles: List<Role> = [
        Role { species: :donkey, nature: :kind, start: :well_stocked },
        Role { species: :owl, nature: owl_nature, start: :hungry },
        Role { species: :wolf, nature: wolf_nature },
      ]
      tales.push(Tale(Plot { roles, has_basket: true }))
    }
  }

  tales
}

// Generated tales are mostly quiet ones. These are the same each time, and more eventful: everyone
// has its own species, a mishap always comes, and a listener changes two lines.
pub fn assorted_tales() -> List<Tale> {
  var rng = random.new(1)
  List.filled_by(200, _ => {
    var cast = copy Species.all[..]
    rng.shuffle(edit cast)
    var roles = [Role { species: :ant, nature: :kind }; 4]
    for seat in 0..4 {
      other = rng.below(3)
      starts: List<Start> = [
        :settled,
        :well_stocked,
        :hungry,
        :homeless,
        :netted,
        :held_by(other),
        :menaced_by(other),
      ]
      species = cast[seat]
      roles[seat] = Role {
        species,
        nature: species.natures[rng.below(3)],
        start: starts[rng.below(starts.size)],
      }
    }

    mishap = Mishap { kind: MishapKind.all[rng.below(3)], victim: rng.below(3) }
    any_plot = AnyPlot {
      roles,
      extra_players: rng.between(1, 2),
      has_basket: rng.chance(0.3),
      mishap,
    }

    insistences = List.filled_by(2, _ => (u8(rng.below(256)), u8(rng.below(256))))
    AnyTale { any_plot, insistences }.tale()
  })
}
