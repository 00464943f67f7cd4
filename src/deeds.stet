// Short names for acts, to follow "she chose to" or "he would".
import ./dealings { Act }
import ./plots { Plot }
import ./wording { food_of, name_at }

pub fn deed(plot: Plot, act: Act) -> Text {
  decreases Int(act.move is :hold_back)

  his = name_at(plot, act.actor()).his
  other = name_at(plot, act.target()).name
  food = food_of(plot).one
  match (act.move, act.deal.kind) {
    (:hold_back, _) => "hold back rather than {deed(plot, act.opposite())}"

    (:propose, :ask_food) => "ask {other} for food"
    (:propose, :ask_shelter) => "ask {other} for shelter"
    (:propose, :ask_rescue) => "call to {other} for help"
    (:propose, :ask_mercy) => "beg {other} for {his} freedom"
    (:propose, :ask_protection) => "ask {other} for protection"
    (:propose, :offer_reward) => "promise {other} a reward"
    (:propose, :offer_collar) => "offer {other} food for service"
    (:propose, :offer_shares) => "offer {other} half of the basket"
    (:propose, :flatter) => "flatter {other}"
    (:propose, :lure) => "tell {other} of a feast that wasn't there"
    (:propose, :false_alarm) => "frighten {other} with a false alarm"
    (:propose, :threaten) => "threaten {other}"

    (:agree, :ask_food) => "share {his} food"
    (:agree, :ask_shelter) => "open {his} door"
    (:agree, :ask_rescue | :offer_reward) => "cut the net"
    (:agree, :ask_mercy) => "let {his} servant go"
    (:agree, :ask_protection) => "drive the bully off"
    (:agree, :offer_collar) => "wear the collar"
    (:agree, :offer_shares) => "help with the basket"
    (:agree, :flatter) => "sing"
    (:agree, :lure) => "run after the feast"
    (:agree, :false_alarm) => "flee"
    (:agree, :threaten) => "give in"

    (:refuse, :ask_food) => "refuse to share"
    (:refuse, :ask_shelter) => "shut {his} door"
    (:refuse, :ask_rescue | :offer_reward) => "leave the net uncut"
    (:refuse, :ask_mercy) => "keep {his} servant"
    (:refuse, :ask_protection) => "refuse {his} protection"
    (:refuse, :offer_collar) => "refuse the collar"
    (:refuse, :offer_shares) => "leave the basket alone"
    (:refuse, :flatter) => "keep quiet"
    (:refuse, :lure | :false_alarm) => "stay put"
    (:refuse, :threaten) => "stand firm"

    (:betray, :ask_shelter) => "turn {his} host out"
    (:betray, :ask_protection) => "make {other} {his} servant"
    (:betray, :offer_reward) => "keep the reward"
    (:betray, :offer_shares) => "take both shares"
    (:betray, :flatter) => "snatch the {food}"

    (:keep_faith, :ask_shelter) => "be a good guest"
    (:keep_faith, :ask_protection) => "ask nothing in return"
    (:keep_faith, :offer_reward) => "pay the reward"
    (:keep_faith, :offer_shares) => "share fairly"
    (:keep_faith, :flatter) => "hand the {food} back"

    (:betray | :keep_faith, _) => panic("nobody is trusted in this dealing")
  }
}
