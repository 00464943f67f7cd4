import ./dealings { Deal, Kind, Move }
import ./ledgers { histories }
import ./samples { assorted_tales }
import ./tales { Tale }

fn conduct_in(kind: Kind, move: Move) -> List<Conduct> {
  act = Act { deal: Deal { kind, proposer: 0, answerer: 1 }, move }
  Conduct.all.filter(conduct => conduct.includes(act))
}

expect conduct_in(:ask_protection, :propose) == [:demand_protector, :ask_help]
expect conduct_in(:ask_protection, :betray) == [:break_word]
expect conduct_in(:ask_mercy, :agree) == [:show_mercy, :help]
expect conduct_in(:ask_food, :refuse) == [:refuse_help]
expect conduct_in(:flatter, :propose) == [:flatter, :lie]
expect conduct_in(:flatter, :refuse) == [:think_twice]
expect conduct_in(:flatter, :betray).is_empty()
expect conduct_in(:lure, :agree) == [:grasp, :heed_rumor]
expect conduct_in(:threaten, :refuse) == [:stand_firm]

// Each thing that the words for some conduct might call the animal that it's done to, and whether a
// listener would agree, of the act at `at`.
fn descriptions(tale: Tale, at: Size, act: Act) -> List<(Text, Bool)> {
  (doer, other) = (act.actor(), act.target())
  accounts = histories(tale).map(history => history[at])
  (mine, theirs) = (accounts[doer], accounts[other])
  have_dealt = tale.steps[..at].filter_map(step => step.act()).any(earlier => {
    earlier.deal != act.deal
      and Set.of([earlier.actor(), earlier.target()]) == Set.of([doer, other])
  })

  are_bound = [mine.master, mine.bully].has(other) or [theirs.master, theirs.bully].has(doer)
  roles = tale.plot.roles
  [
    ("stranger", not have_dealt and not are_bound),
    ("homeless", theirs.house is none),
    ("weak", roles[doer].species.strength.exceeds(roles[other].species.strength)),
    ("bullies", mine.news.has(:threatened)),
  ]
}

test "whatever the words for some conduct call the other animal, the story bears it out" {
  for tale in assorted_tales() {
    for at, step in tale.steps {
      act = step.act() else continue
      words = Conduct.all
        .filter(conduct => conduct.includes(act))
        .map(conduct => "{conduct.phrase} {conduct.if_not}")
        .join(" ")
      for (description, is_so) in descriptions(tale, at, act) {
        if words.contains(description) { expect (description, is_so) == (description, true) }
      }
    }
  }
}
