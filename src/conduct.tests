import ./dealings { Deal, Kind, Move }

fn conduct_in(kind: Kind, move: Move) -> List<Conduct> {
  act = Act { deal: Deal { kind, proposer: 0, answerer: 1 }, move }
  Conduct.all.filter(conduct => conduct.includes(act))
}

expect conduct_in(:ask_protection, :propose) == [:demand_protector, :ask_help]
expect conduct_in(:ask_protection, :betray) == [:break_word]
expect conduct_in(:ask_mercy, :agree) == [:show_mercy, :help]
expect conduct_in(:ask_food, :refuse) == [:refuse_help]
expect conduct_in(:flatter, :propose) == [:flatter, :lie]
expect conduct_in(:flatter, :refuse) == [:think_twice]
expect conduct_in(:flatter, :betray).is_empty()
expect conduct_in(:lure, :agree) == [:grasp, :heed_rumor]
expect conduct_in(:threaten, :refuse) == [:stand_firm]
