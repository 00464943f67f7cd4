// The requests, bargains and tricks that a story is made of. Each dealing has up to three moves:
// one animal proposes it, the other agrees or refuses, and whoever has then been trusted keeps
// faith or betrays it.

// A short fable has parts for this many animals at most.
pub const max_players = 4

// An animal's position among the players of one story.
pub type Seat = Int where 0 <= it < max_players

pub type Manner = request | bargain | trick | threat

// Who has to be trusted once a dealing is agreed.
pub type Trusted = nobody | proposer | answerer

pub table Kind   | manner: Manner | trusted: Trusted {
  ask_food       | :request       | :nobody
  ask_shelter    | :request       | :proposer
  ask_rescue     | :request       | :nobody
  ask_mercy      | :request       | :nobody
  ask_protection | :request       | :answerer
  offer_reward   | :bargain       | :proposer
  offer_collar   | :bargain       | :nobody
  offer_shares   | :bargain       | :proposer
  flatter        | :trick         | :proposer
  lure           | :trick         | :nobody
  false_alarm    | :trick         | :nobody
  threaten       | :threat        | :nobody
}

pub data Deal { kind: Kind, proposer: Seat, answerer: Seat }

// Whether what the proposer says is so.
pub fn Deal.is_true(self) -> Bool { @kind.manner is not :trick }

// The one of the two who isn't at this seat.
pub fn Deal.other_than(self, seat: Seat) -> Seat {
  if seat == @proposer { @answerer } else { @proposer }
}

// Each move is one side of a choice. The active side takes some effort. `choices_left` is how many
// more there can be in the dealing.
pub table Move | is_active: Bool | choices_left: Size {
  propose      | true            | 2
  hold_back    | false           | 2
  agree        | true            | 1
  refuse       | false           | 1
  betray       | true            | 0
  keep_faith   | false           | 0
}

table opposite(move: Move) -> Move {
  :propose    => :hold_back
  :hold_back  => :propose
  :agree      => :refuse
  :refuse     => :agree
  :betray     => :keep_faith
  :keep_faith => :betray
}

pub data Act { deal: Deal, move: Move }

pub fn Act.actor(self) -> Seat {
  match @move {
    :propose | :hold_back => @deal.proposer
    :agree | :refuse => @deal.answerer
    :betray | :keep_faith => if @deal.kind.trusted is :answerer {
      @deal.answerer
    } else {
      @deal.proposer
    }
  }
}

// The animal that the act is done to.
pub fn Act.target(self) -> Seat { @deal.other_than(@actor()) }

pub fn Act.is_kindness(self) -> Bool { @move is :agree and @deal.kind.manner is :request }

// Whether it cheats, threatens, lies to or turns away the animal that it's done to.
pub fn Act.is_ill_turn(self) -> Bool {
  match @move {
    :betray => true
    :propose => @deal.kind.manner is :trick | :threat
    :refuse => @deal.kind.manner is :request
    :hold_back | :agree | :keep_faith => false
  }
}

// Whether it has the animal at `seat` give food to one who asks, share the basket, or pay for a
// rescue or a servant.
pub spec fn Act.is_gift_of(self, seat: Seat) -> Bool {
  match (@move, @deal.kind) {
    (:agree, :ask_food) => @deal.answerer == seat
    (:agree, :offer_collar) | (:keep_faith, _) =>
      @deal.kind.manner is :bargain and @deal.proposer == seat
    else => false
  }
}

// The other side of the same choice.
pub fn Act.opposite(self) -> Act { Act { deal: @deal, move: opposite(@move) } }

pub fn Act.active_side(self) -> Act {
  if @move.is_active { self } else { @opposite() }
}

// The active side of the choice that someone has to make next, or none if the dealing is over.
pub fn Act.sequel(self) -> Act? {
  match @move {
    :propose => Act { deal: @deal, move: :agree }
    :agree if @deal.kind.trusted is not :nobody => Act { deal: @deal, move: :betray }
    else => none
  }
}
