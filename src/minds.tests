import ./dealings { Kind }
import ./helpers { pair }
import ./scene { Lot }

fn act_of(kind: Kind, move: Move) -> Act {
  Act { deal: Deal { kind, proposer: 0, answerer: 1 }, move }
}

// The want for which the animal would do this of its own accord, if it would.
fn motive(mind: Mind, scene: Scene, act: Act) -> Want? {
  choice = try mind.consider(scene, act)
  if choice.is_willing() { choice.want } else { none }
}

test "a hungry fox flatters only one whom he believes to be vain" {
  scene = pair(Lot { food: 0 }, Lot {})
  var fox = Mind { seat: 0, nature: :sly }
  expect motive(fox, scene, act_of(:flatter, :propose)) is none

  fox.insight[1] = :vain
  expect motive(fox, scene, act_of(:flatter, :propose)) == :food
  expect fox.outlook(scene, act_of(:flatter, :propose)).last_move == :betray

  fox.nature = :kind
  expect motive(fox, scene, act_of(:flatter, :propose)) is none
}

test "a vain crow sings until she learns that her admirer is a cheat" {
  var scene = pair(Lot { food: 0 }, Lot {})
  crow = Mind { seat: 1, nature: :vain }
  expect motive(crow, scene, act_of(:flatter, :agree)) == :praise
  expect crow.outlook(scene, act_of(:flatter, :agree)).last_move == :keep_faith

  scene.lots[0].reputation = :caught_cheating
  expect motive(crow, scene, act_of(:flatter, :agree)) is none
  expect motive(crow, scene, act_of(:flatter, :refuse)) == :food
}

test "a thrifty animal helps only one who has helped her" {
  var scene = pair(Lot { is_netted: true }, Lot {})
  ant = Mind { seat: 1, nature: :thrifty }
  expect motive(ant, scene, act_of(:ask_rescue, :refuse)) == :ease

  scene.lots[1].treated_by[0] = :helped
  expect motive(ant, scene, act_of(:ask_rescue, :agree)) == :gratitude
}

test "even a kind animal won't come when a known liar calls" {
  var scene = pair(Lot { is_netted: true }, Lot {})
  mouse = Mind { seat: 1, nature: :kind }
  expect motive(mouse, scene, act_of(:ask_rescue, :agree)) == :kindness

  scene.lots[0].reputation = :caught_cheating
  expect motive(mouse, scene, act_of(:ask_rescue, :agree)) is none
}

test "an animal who expects a refusal still asks, in hope" {
  scene = pair(Lot { is_netted: true, reputation: :caught_cheating }, Lot {})
  fox = Mind { seat: 0, nature: :sly }
  choice = fox.consider(scene, act_of(:ask_rescue, :propose)) else panic("he has a reason to ask")
  expect choice.is_long_shot and choice.is_willing() and choice.want == :freedom
}

test "nobody makes another's choice" {
  scene = pair(Lot { is_netted: true }, Lot {})
  expect Mind { seat: 0, nature: :kind }.consider(scene, act_of(:ask_rescue, :agree)) is none
}

type SmallGain = Int where -1 <= it <= 2

test "the chief want gains most, and is goodwill or ease only if no other gains" (
  changes: [(Want, SmallGain); 4],
) {
  var gains = [0; Want.all.size]
  gains[Int(Want.goodwill)] = each(0..3)
  gains[Int(Want.ease)] = each(0..3)
  for (want, gain) in changes { gains[Int(want)] = gain }
  served = Want.all.filter(want => gains[Int(want)] > 0)
  expect chief_want(gains)
    == served.max_by(want => (want is not :ease | :goodwill, gains[Int(want)]))
}
