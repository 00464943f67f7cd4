import ./dealings { Kind, Move }
import ./helpers { pair }
import ./ledgers { histories }
import ./samples { AnyTale }

fn played(scene: Scene, kind: Kind, moves: [Move]) -> Scene {
  deal = Deal { kind, proposer: 0, answerer: 1 }
  expect scene.allows(deal)
  var now = scene
  for move in moves { now = now.after(Act { deal, move }, deal.is_true()) }

  now
}

test "a flatterer who snatches the food is known for a cheat" {
  start = pair(Lot { food: 0 }, Lot {})
  robbed = played(start, :flatter, [:propose, :agree, :betray])
  expect robbed.lots[0].food == 1 and robbed.lots[1].food == 0
  expect robbed.lots[0].reputation == :caught_cheating and robbed.lots[1].treated_by[0] == :wronged

  spared = played(start, :flatter, [:propose, :agree, :keep_faith])
  expect spared.lots[1].food == 1 and spared.lots[0].reputation == :good
}

test "a guest may share a home or take it" {
  start = pair(Lot {}, Lot { home: 1 })
  shared = played(start, :ask_shelter, [:propose, :agree, :keep_faith])
  expect shared.lots[0].home == 1 and not shared.lots[0].owns_home() and shared.lots[1].owns_home()

  taken = played(start, :ask_shelter, [:propose, :agree, :betray])
  expect taken.lots[0].owns_home() and taken.lots[1].has(:cold)
}

test "a protector has to be a match for the bully" {
  var scene = pair(Lot { menace: 2 }, Lot { strength: :middling })
  scene.player_count = 3
  scene.lots[2].strength = :great
  expect not scene.allows(Deal { kind: :ask_protection, proposer: 0, answerer: 1 })

  scene.lots[1].strength = :great
  end = played(scene, :ask_protection, [:propose, :agree, :betray])
  expect end.lots[0].menace is none and end.lots[0].master == 1
}

test "a reward is paid only by one who keeps faith" {
  start = pair(Lot { is_netted: true }, Lot {})
  expect played(start, :offer_reward, [:propose, :agree, :keep_faith]).lots[1].food == 2
  cheated = played(start, :offer_reward, [:propose, :agree, :betray])
  expect cheated.lots[1].food == 1 and cheated.lots[0].is_free()
}

test "no dealing makes or loses food, or gives a home two owners" (
  attempts: List<(Deal, Bool, Bool)>,
) {
  var scene = Scene {
    player_count: 4,
    lots: [
      Lot { strength: :great, food: 0, home: 0 },
      Lot { strength: :great, food: 2 },
      Lot { home: 2, menace: 0 },
      Lot { home: 3, is_netted: true },
    ],
    has_basket: true,
  }

  for (deal, agrees, betrays) in attempts {
    if not scene.allows(deal) { continue }
    var next: Act? = Act { deal, move: :propose }
    for is_active in [true, agrees, betrays] {
      active = next else break
      act = if is_active { active } else { active.opposite() }
      scene = scene.after(act, deal.is_true())
      next = act.sequel()
    }

    expect scene.lots.all(lot => lot.food >= 0)
    expect scene.lots.sum(lot => lot.food) == if scene.has_basket { 4 } else { 6 }
    for home in [0, 2, 3] {
      expect scene.lots.count(lot => lot.owns_home() and lot.home == home) == 1
    }
  }
}

test "a bully who is lured into the net frightens nobody, and nobody else falls for it" {
  var scene = pair(Lot { menace: 1 }, Lot { strength: :great })
  scene.player_count = 3
  end = played(scene, :lure, [:propose, :agree])
  expect end.lots[1].is_netted and end.lots[0].menace is none and end.lots[0].food == 2
  expect not end.allows(Deal { kind: :lure, proposer: 2, answerer: 0 })
}

test "a fair bargain with a bully ends his prowling" {
  start = pair(Lot { is_netted: true, menace: 1 }, Lot {})
  expect played(start, :offer_reward, [:propose, :agree, :keep_faith]).lots[0].menace is none
}

test "every scene agrees with a listener's account of the story" (any_tale: AnyTale) {
  tale = any_tale.tale()
  scenes = tale.steps.map(step => step.before.scene) + [tale.end]
  for seat, history in histories(tale) {
    for at, account in history {
      lot = scenes[at].lots[seat]
      expect (lot.food, lot.home, lot.is_guest) == (account.food, account.house, account.is_guest)
      expect (lot.is_netted, lot.master, lot.menace)
        == (account.is_netted, account.master, account.bully)
      expect lot.is_known_cheat() == account.is_known_cheat
      for other, other_lot in scenes[at].lots {
        expect (other_lot.treated_by[seat] is :helped) == account.friends.has(other)
        expect (other_lot.treated_by[seat] is :wronged) == account.enemies.has(other)
      }
    }
  }
}
