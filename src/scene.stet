// How things stand in a story, and what each act does to that. A Scene holds only what every animal
// can see or has seen. Their natures aren't in it.
import ./animals { Nature, Strength }
import ./dealings { Act, Deal, Seat, max_players }

// `misery` is how bad a trouble looks to a friend or a foe.
pub table Trouble | misery: Int {
  hunger          | 1
  cold            | 1
  net             | 2
  servitude       | 1
  fear            | 1
}

// How one animal has been treated by another, most recently.
pub type Standing = even | helped | wronged

// What everyone knows an animal for, and the nature that this suggests. A cheat who also bullies is
// known as a cheat.
pub table Reputation | suggests: Nature {
  good               | :kind
  known_bully        | :fierce
  caught_cheating    | :sly
}

// One animal's lot in life.
pub data Lot {
  strength: Strength = :small,
  food: Int = 1,
  home: Seat? = none,  // Each home is known by the seat of its first owner.
  is_guest: Bool = false,
  is_netted: Bool = false,
  master: Seat? = none,
  menace: Seat? = none,  // The bully who is prowling at its door.
  has_protector: Bool = false,
  reputation: Reputation = :good,
  treated_by: [Standing; max_players] = [:even; max_players],

  // These count what it has done, or had done to it.
  admirers: Int = 0,
  threats: Int = 0,
  favors: Int = 0,
  misdeeds: Int = 0,
  efforts: Int = 0,
}

pub fn Lot.has(self, trouble: Trouble) -> Bool {
  match trouble {
    :hunger => @food == 0
    :cold => @home is none
    :net => @is_netted
    :servitude => @master is not none
    :fear => @menace is not none
  }
}

pub fn Lot.misery(self) -> Int {
  Trouble.all.sum(trouble => if @has(trouble) { trouble.misery } else { 0 })
}

pub fn Lot.is_free(self) -> Bool { not @is_netted and @master is none }

pub fn Lot.owns_home(self) -> Bool { @home is not none and not @is_guest }

pub fn Lot.is_known_cheat(self) -> Bool { @reputation is :caught_cheating }

pub type PlayerCount = Int where 0 <= it <= max_players

pub data Scene {
  player_count: PlayerCount,
  lots: [Lot; max_players],
  has_basket: Bool = false,     // Two portions lie in a ditch, and it takes two to haul them out.
  is_lure_spent: Bool = false,  // The same tall tale doesn't work twice in one wood.
  is_alarm_spent: Bool = false,
}

const feast_portions = 2   // What the lure promises.
const running_efforts = 2  // The extra effort of running after a feast, or up with an alarm.

pub fn Scene.allows(self, deal: Deal) -> Bool {
  if deal.proposer == deal.answerer { return false }
  if max(deal.proposer, deal.answerer) >= @player_count { return false }
  first = @lots[deal.proposer]
  second = @lots[deal.answerer]
  if second.is_netted { return false }

  match deal.kind {
    :ask_rescue => first.is_netted
    :offer_reward => first.is_netted and first.food > 0
    :ask_mercy => not first.is_netted and first.master == deal.answerer
    _ if not first.is_free() => false
    :ask_food => first.food == 0 and second.food > 1
    :ask_shelter => first.home is none and second.owns_home()
    :ask_protection => first.menace is some(bully)
      and bully != deal.answerer
      and second.is_free()
      and not @lots[bully].strength.exceeds(second.strength)
    :offer_collar => first.food > 1 and second.food == 0 and second.is_free()
    :offer_shares => @has_basket and second.is_free()
    :flatter => second.food > 0
    :lure => not @is_lure_spent and second.is_free()
    // It would be too plain a ruse just after being turned from the door.
    :false_alarm => not @is_alarm_spent
      and first.home is none
      and second.owns_home()
      and first.treated_by[deal.answerer] is not :wronged
    :threaten => first.strength.exceeds(second.strength)
      and second.food > 0
      and second.is_free()
      and second.menace is none
      and not second.has_protector
  }
}

// The scene after an act. `is_true` says whether what the proposer said is so. In the story itself
// that's false just for tricks, but an animal who is thinking ahead may believe otherwise.
pub fn Scene.after(self, act: Act, is_true: Bool) -> Scene {
  // Only a trick or a threat takes food that an animal doesn't give.
  claim every seat: Seat {
    if result.lots[seat].food < @lots[seat].food {
      act.is_gift_of(seat) or act.deal.kind.manner is :trick | :threat
    }
  }

  var next = self
  next.apply(act, is_true)
  next
}

// The same in place, since copying a scene is slow.
pub fn Scene.apply(edit self, act: Act, is_true: Bool) {
  if act.move.is_active { @lots[act.actor()].efforts += 1 }
  match act.move {
    :hold_back => {}
    :propose => @propose(act.deal)
    :agree => @agree(act.deal, is_true)
    :refuse => @refuse(act.deal, is_true)
    :betray => @betray(act)
    :keep_faith => @keep_faith(act)
  }
}

fn Scene.propose(edit self, deal: Deal) {
  if deal.kind.manner is :trick | :threat { @lots[deal.proposer].misdeeds += 1 }
  if deal.kind is :false_alarm {
    @is_alarm_spent = true
    @lots[deal.proposer].efforts += running_efforts
  }

  if deal.kind is :threaten {
    edit bully = @lots[deal.proposer]
    bully.threats += 1
    if bully.reputation is :good { bully.reputation = :known_bully }
    @lots[deal.answerer].treated_by[deal.proposer] = :wronged
  }
}

fn Scene.agree(edit self, deal: Deal, is_true: Bool) {
  Deal { kind, proposer, answerer } = deal
  @lots[answerer].favors += 1
  if kind.manner is :request {
    if not is_true { return }
    @lots[proposer].treated_by[answerer] = :helped
  }

  match kind {
    :ask_food | :threaten => @hand_over(answerer, proposer, 1)
    :ask_shelter => {
      @lots[proposer].home = @lots[answerer].home
      @lots[proposer].is_guest = true
    }
    :ask_rescue | :offer_reward => @lots[proposer].is_netted = false
    :ask_mercy => @lots[proposer].master = none
    :ask_protection => {
      @lots[proposer].menace = none
      @lots[proposer].has_protector = true
    }
    :offer_collar => {
      @hand_over(proposer, answerer, 1)
      @lots[answerer].master = proposer
    }
    :offer_shares => {
      @has_basket = false
      @lots[proposer].food += 2
    }
    :flatter => if is_true { @lots[answerer].admirers += 1 }
    :lure => {
      @lots[answerer].efforts += running_efforts
      if is_true {
        @lots[answerer].food += feast_portions
      } else {
        @is_lure_spent = true
        @ensnare(answerer)
        @hand_over(answerer, proposer, @lots[answerer].food)
        @expose(proposer, answerer)
      }
    }
    :false_alarm => if not is_true {
      @turn_out(answerer, proposer)
      @expose(proposer, answerer)
    }
  }
}

fn Scene.refuse(edit self, deal: Deal, is_true: Bool) {
  Deal { kind, proposer, answerer } = deal
  if kind.manner is :request { @lots[proposer].treated_by[answerer] = :wronged }
  if kind is :threaten { @lots[answerer].menace = proposer }
  if kind is :false_alarm {
    if is_true { @ensnare(answerer) } else { @expose(proposer, answerer) }
  }
}

fn Scene.betray(edit self, act: Act) {
  cheat = act.actor()
  victim = act.target()
  @lots[cheat].misdeeds += 1
  @expose(cheat, victim)

  // In a bargain, the cheat just keeps what it owes.
  if act.deal.kind is :ask_shelter { @turn_out(victim, cheat) }
  if act.deal.kind is :ask_protection { @lots[victim].master = cheat }
  if act.deal.kind is :flatter { @hand_over(victim, cheat, 1) }
}

fn Scene.keep_faith(edit self, act: Act) {
  if act.deal.kind.manner is :bargain {
    @hand_over(act.actor(), act.target(), 1)
    @befriend(act.actor(), act.target())
    @befriend(act.target(), act.actor())
  }
}

fn Scene.befriend(edit self, one: Seat, friend: Seat) {
  edit lot = @lots[one]
  lot.treated_by[friend] = :helped
  if lot.menace == friend { lot.menace = none }
}

// An animal in the net loses its hold over everyone else.
pub fn Scene.ensnare(edit self, victim: Seat) {
  @lots[victim].is_netted = true
  for edit lot in @lots {
    if lot.master == victim { lot.master = none }
    if lot.menace == victim { lot.menace = none }
  }
}

fn Scene.hand_over(edit self, giver: Seat, taker: Seat, portions: Int) {
  require portions <= @lots[giver].food

  @lots[giver].food -= portions
  @lots[taker].food += portions
}

fn Scene.turn_out(edit self, owner: Seat, usurper: Seat) {
  @lots[usurper].home = @lots[owner].home
  @lots[usurper].is_guest = false
  @lots[owner].home = none
}

// Word gets round, so everyone learns of a cheat.
fn Scene.expose(edit self, cheat: Seat, victim: Seat) {
  @lots[cheat].reputation = :caught_cheating
  @lots[victim].treated_by[cheat] = :wronged
}
