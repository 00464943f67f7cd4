// A listener's own account of a story, kept from its plot and its lines alone. It's a plain model
// to check scenes and outcomes against, so it must never read a Scene or call their code.
import ./dealings { Act, Kind, Seat }
import ./plots { Mishap, Plot }
import ./scene { Trouble }
import ./tales { Tale }
import ./telling

// Something that one line tells of an animal.
pub type News =
  | fed
  | threatened
  | robbed
  | flooded  // And it had food to lose.
  | evicted
  | cheated
  | enslaved
  | granted(Trouble)  // It asked for help with this, and got it.
  | denied(Trouble)
  | paid_for_rescue
  | doubted
  | called_a_liar      // When it really was in trouble.
  | let_down_by(Seat)  // One whom it had befriended.
  | forgiven_by(Seat)

// How one animal stands after a line.
pub data Account {
  food: Int = 1,
  undivided: Int = 0,  // How much of that is still in the basket, and isn't yet its own.
  house: Seat?,
  is_guest: Bool = false,
  is_netted: Bool = false,
  master: Seat? = none,
  bully: Seat? = none,
  is_known_cheat: Bool = false,
  friends: Set<Seat> = Set(),
  enemies: Set<Seat> = Set(),
  news: List<News> = [],
}

pub fn Account.is_free(self) -> Bool { not @is_netted and @master is none }

pub fn Account.own_food(self) -> Int { @food - @undivided }

pub fn Account.own_house(self) -> Seat? {
  if @is_guest { none } else { @house }
}

pub fn Account.troubles(self) -> List<Trouble> {
  var troubles = List<Trouble>()
  if @food == 0 { troubles.push(:hunger) }
  if @house is none { troubles.push(:cold) }
  if @is_netted { troubles.push(:net) }
  if @master is not none { troubles.push(:servitude) }
  if @bully is not none { troubles.push(:fear) }
  troubles
}

type Ledger { accounts: List<Account> }

// Each animal's account at the opening, and then after each line.
pub fn histories(tale: Tale) -> List<List<Account>> {
  var ledger = Ledger(tale.plot)
  var all = ledger.accounts.map(account => List.filled(1, account))
  for step in tale.steps {
    for edit account in ledger.accounts { account.news.clear() }
    match step.event {
      :mishap(mishap) => ledger.suffer(mishap)
      :choice(choice) if choice.act.move is :refuse =>
        ledger.refuse(choice.act, telling.step_text(tale.plot, step))
      :choice(choice) => ledger.enter(choice.act, telling.step_text(tale.plot, step))
    }

    for seat, account in ledger.accounts { all[seat].push(account) }
  }

  all
}

fn Ledger.new(plot: Plot) -> Ledger {
  var accounts = List.filled_by(plot.roles.size, seat => Account { house: seat })
  for seat, role in plot.roles {
    match role.start {
      :settled => {}
      :well_stocked => accounts[seat].food = 2
      :hungry => accounts[seat].food = 0
      :homeless => accounts[seat].house = none
      :netted => accounts[seat].is_netted = true
      :held_by(master) => accounts[seat].master = master
      :menaced_by(bully) => {
        accounts[seat].bully = bully
        accounts[bully].enemies.add(seat)
      }
    }
  }

  Ledger { accounts }
}

const requests: List<(Kind, Trouble)> = [
  (:ask_food, :hunger),
  (:ask_shelter, :cold),
  (:ask_rescue, :net),
  (:ask_mercy, :servitude),
  (:ask_protection, :fear),
]

fn need_in(kind: Kind) -> Trouble? { requests.first_where(request => request.0 == kind)?.1 }

fn Ledger.enter(edit self, act: Act, line: Str) {
  (first, second) = (act.deal.proposer, act.deal.answerer)
  if line.contains("let bygones be bygones") { @tell(first, :forgiven_by(second)) }
  if act.move is :agree and need_in(act.deal.kind) is some(need) {
    @tell(first, :granted(need))
    @please(second, first)
  }

  match (act.move, act.deal.kind) {
    (:propose, :threaten) => {
      @wrong(first, second)
      @tell(second, :threatened)
    }
    (:propose, :flatter | :lure | :false_alarm) => @let_down(first, second)
    (:agree, :ask_food) => @give(second, first, 1)
    (:agree, :ask_shelter) => @house(first, @accounts[second].house, is_guest: true)
    (:agree, :ask_rescue) => @accounts[first].is_netted = false
    (:agree, :ask_mercy) => @accounts[first].master = none
    (:agree, :ask_protection) => @accounts[first].bully = none
    (:agree, :offer_reward) => {
      @accounts[first].is_netted = false
      @tell(first, :paid_for_rescue)
    }
    (:agree, :offer_collar) => {
      @give(first, second, 1)
      @enslave(first, second)
    }
    (:agree, :offer_shares) => {
      @accounts[first].food += 2
      @accounts[first].undivided = 2
    }
    (:agree, :lure) => {
      @rob(first, second, @accounts[second].food)
      @net(second)
    }
    (:agree, :false_alarm) | (:betray, :ask_shelter) => {
      @house(first, @accounts[second].house, is_guest: false)
      @house(second, none, is_guest: false)
      @tell(second, :evicted)
    }
    (:agree, :threaten) | (:betray, :flatter) => @rob(first, second, 1)
    (:betray, :ask_protection) => @enslave(second, first)
    (:keep_faith, :offer_reward | :offer_shares) => {
      @give(first, second, 1)
      for (one, other) in [(first, second), (second, first)] {
        @please(one, other)
        if @accounts[one].bully == other { @accounts[one].bully = none }
      }
    }
    else => {}
  }

  if line.contains("shared fairly") or line.contains("took both") {
    @accounts[first].undivided = 0
    @tell(first, :fed)
  }

  match (act.move, act.deal.kind) {
    (:betray, :ask_protection) => @cheat(second, first)
    (:betray, _) | (:agree, :lure | :false_alarm) => @cheat(first, second)
    else => {}
  }
}

// Only the words of a refusal say whether it comes of doubt.
fn Ledger.refuse(edit self, act: Act, line: Str) {
  (first, second) = (act.deal.proposer, act.deal.answerer)
  is_liar = line.contains("We've all heard your stories")
  if is_liar or line.contains("I know your sort") { @tell(first, :doubted) }
  if need_in(act.deal.kind) is some(need) {
    @tell(first, :denied(need))
    @wrong(second, first)
    if is_liar { @tell(first, :called_a_liar) }
  }

  if act.deal.kind is :threaten { @accounts[second].bully = first }
  if act.deal.kind is :false_alarm {
    @accounts[first].is_known_cheat = true
    @wrong(first, second)
  }
}

fn Ledger.suffer(edit self, mishap: Mishap) {
  match mishap.kind {
    :net => @net(mishap.victim)
    :flood => {
      if @accounts[mishap.victim].food > 0 { @tell(mishap.victim, :flooded) }
      @accounts[mishap.victim].food = 0
    }
    :storm => for seat in 0..@accounts.size {
      if @accounts[seat].house == mishap.victim { @house(seat, none, is_guest: false) }
    }
  }
}

fn Ledger.tell(edit self, seat: Seat, news: News) { @accounts[seat].news.push(news) }

fn Ledger.house(edit self, seat: Seat, house: Seat?, is_guest: Bool) {
  @accounts[seat].house = house
  @accounts[seat].is_guest = is_guest
}

fn Ledger.give(edit self, giver: Seat, taker: Seat, portions: Int) {
  @accounts[giver].food -= portions
  @accounts[taker].food += portions
  @tell(taker, :fed)
}

fn Ledger.rob(edit self, thief: Seat, victim: Seat, portions: Int) {
  if portions == 0 { return }
  @give(victim, thief, portions)
  @tell(victim, :robbed)
}

fn Ledger.net(edit self, victim: Seat) {
  @accounts[victim].is_netted = true
  for edit account in @accounts {
    if account.master == victim { account.master = none }
    if account.bully == victim { account.bully = none }
  }
}

fn Ledger.enslave(edit self, master: Seat, servant: Seat) {
  @accounts[servant].master = master
  @tell(servant, :enslaved)
}

fn Ledger.cheat(edit self, cheat: Seat, victim: Seat) {
  @accounts[cheat].is_known_cheat = true
  @wrong(cheat, victim)
  @tell(victim, :cheated)
}

fn Ledger.please(edit self, doer: Seat, other: Seat) {
  @accounts[doer].friends.add(other)
  @accounts[doer].enemies.retain(each => each != other)
}

fn Ledger.let_down(edit self, doer: Seat, other: Seat) {
  if @accounts[other].friends.has(doer) { @tell(other, :let_down_by(doer)) }
}

fn Ledger.wrong(edit self, doer: Seat, other: Seat) {
  @let_down(doer, other)
  @accounts[doer].enemies.add(other)
  @accounts[doer].friends.retain(each => each != other)
}
