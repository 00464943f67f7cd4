// The first half of a moral: how an animal behaves.
import ./dealings { Act }

// `phrase` follows "those who", and `if_not` follows "had she not". A moral that the fabulist has
// to find for himself uses the first row that will do, so the more telling ones come first.
pub table Conduct  | phrase: Str                  | if_not: Str {
  break_word       | "break their word"           | "gone back on a promise"
  keep_word        | "keep their word"            | "kept faith"
  demand_protector | "demand a protector"         | "demanded a protector"
  flatter          | "flatter"                    | "stooped to flattery"
  lie              | "tell lies"                  | "lied"
  bully            | "bully the weak"             | "played the bully"
  heed_flattery    | "listen to flattery"         | "listened to flattery"
  grasp            | "grasp at more"              | "gone after more"
  heed_rumor       | "believe every rumor"        | "believed the rumor"
  sell_service     | "sell themselves for a meal" | "taken the collar"
  trust_promise    | "trust a promise"            | "trusted a promise"
  give_in          | "give in to bullies"         | "given in"
  stand_firm       | "stand up to bullies"        | "stood firm"
  show_mercy       | "show mercy"                 | "shown mercy"
  take_in          | "take in the homeless"       | "taken in the homeless"
  help             | "help others"                | "helped"
  refuse_help      | "refuse to help"             | "refused to help"
  ask_help         | "ask for help"               | "asked for help"
  think_twice      | "think twice"                | "thought twice"
}

pub fn Conduct.includes(self, act: Act) -> Bool {
  kind = act.deal.kind
  is_request = kind.manner is :request

  // A flatterer who hands the food back, or snatches it, has made no promise.
  is_promise = kind is not :flatter
  match self {
    :break_word => act.move is :betray and is_promise
    :keep_word => act.move is :keep_faith and is_promise
    :demand_protector => act.move is :propose and kind is :ask_protection
    :flatter => act.move is :propose and kind is :flatter
    :lie => act.move is :propose and kind.manner is :trick
    :bully => act.move is :propose and kind is :threaten
    :heed_flattery => act.move is :agree and kind is :flatter
    :grasp => act.move is :agree and kind is :lure
    :heed_rumor => act.move is :agree and kind is :false_alarm | :lure
    :sell_service => act.move is :agree and kind is :offer_collar
    :trust_promise => act.move is :agree and kind is :offer_reward | :offer_shares
    :give_in => act.move is :agree and kind is :threaten
    :stand_firm => act.move is :refuse and kind is :threaten
    :show_mercy => act.move is :agree and kind is :ask_mercy
    :take_in => act.move is :agree and kind is :ask_shelter
    :help => act.move is :agree and is_request
    :refuse_help => act.move is :refuse and is_request
    :ask_help => act.move is :propose and is_request
    :think_twice =>
      act.move is :hold_back or (act.move is :refuse and kind.manner is :trick | :bargain)
  }
}

// An animal that's barred from some conduct can always take the other side of the choice.
pub proof fn leaves_a_way_out(conduct: Conduct, act: Act) {
  claim not (conduct.includes(act) and conduct.includes(act.opposite()))
}
