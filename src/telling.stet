// Puts a tale into words.
import ./animals { Nature }
import ./deeds { deed }
import ./dealings { Act, Deal, Kind, Seat }
import ./minds { Choice }
import ./plots { Mishap, Plot }
import ./scene { Lot, Scene }
import ./tales { Step, Tale, World }
import ./wording { Name, food_of, home_name, name_at, name_of, sentences, series, with_article }

pub fn title(plot: Plot) -> Text {
  series(plot.roles.map(role => name_of(role.species).name)).upper_ascii()
}

pub fn opening(plot: Plot) -> Text {
  food = food_of(plot)
  players = plot.roles.map(role => with_article("{role.nature.name} {role.species.title}"))
  var lines: List<Text> = ["In a wood at the edge of a farm there lived {series(players)}."]
  for seat, role in plot.roles {
    one = name_at(plot, seat)
    lines.push(match role.start {
      :settled => continue
      :well_stocked => "{one.name} had two fine {food.several} put by."
      :hungry => "{one.name} had eaten nothing for days."
      :homeless => "{one.name} had no roof, and winter was coming."
      :netted => "{one.name} had blundered into a hunter's net."
      :held_by(master) => """
        {one.name} had been caught by {name_at(plot, master).name}, and was made to fetch and carry.
        """
      :menaced_by(bully) => """
        {one.name} lived in fear of {name_at(plot, bully).name}, who prowled about {one.his} door.
        """
    })
  }

  if plot.has_basket {
    lines.push(
      "a basket with two {food.several} in it lay in the ditch, too heavy for one to lift."
    )
  }

  sentences(lines.join(" "))
}

pub fn step_text(plot: Plot, step: Step) -> Text {
  sentences(match step.event {
    :mishap(mishap) => mishap_text(plot, step.before.scene, mishap)
    :choice(choice) => {
      stage = Stage(plot, step.before.scene, choice.act)
      kind = choice.act.deal.kind
      match choice.act.move {
        :propose => stage.proposal(kind)
        :hold_back => """
          {stage.first.name} had half a mind to {deed(plot, choice.act.opposite())}, but thought
          better of it.
          """
        :agree if kind is :lure => """
          {stage.agreement(choice.act.deal)} {lost_hold(plot, step.before.scene, choice.act.actor())}
          """
        :agree => stage.agreement(choice.act.deal)
        :refuse => "{stage.reason_to_refuse(choice, step.before)} {stage.refusal(kind)}"
        :betray => stage.betrayal(kind)
        :keep_faith => stage.good_faith(kind)
      }
    }
  })
}

pub fn ending(tale: Tale) -> Text {
  var fates = List<Text>()
  for seat in 0..tale.end.player_count {
    plights = plights_of(tale.plot, tale.end.lots[seat])
    if not plights.is_empty() {
      fates.push("{name_at(tale.plot, seat).name} was left {series(plights)}.")
    }
  }

  if fates.is_empty() { return "And there the matter rested." }
  sentences("And so {fates.join(" ")}")
}

fn plights_of(plot: Plot, lot: Lot) -> List<Text> {
  var plights = List<Text>()
  if lot.is_netted { plights.push("in the net") }
  if lot.master is some(master) { plights.push("in {name_at(plot, master).name}'s service") }
  if lot.menace is some(bully) { plights.push("in fear of {name_at(plot, bully).name}") }
  if lot.has(:cold) { plights.push("out in the cold") }
  if lot.has(:hunger) { plights.push("with nothing to eat") }
  plights
}

fn mishap_text(plot: Plot, scene: Scene, mishap: Mishap) -> Text {
  victim = name_at(plot, mishap.victim)
  match mishap.kind {
    :net => """
      Some days later, {victim.name} walked straight into a hunter's net.
      {lost_hold(plot, scene, mishap.victim)}
      """
    :flood => "That spring the river rose, and swept away every crumb that {victim.name} had."
    :storm => {
      var residents = List<Text>()
      for seat in 0..scene.player_count {
        if scene.lots[seat].home == mishap.victim { residents.push(name_at(plot, seat).name) }
      }

      """
        One night a storm brought down {home_name(mishap.victim)}, and left {series(residents)} without a
        roof.
        """
    }
  }
}

// What it means for the others when this animal is caught in the net.
fn lost_hold(plot: Plot, scene: Scene, captive: Seat) -> Text {
  var freed = List<Text>()
  for seat, lot in scene.lots {
    if lot.master == captive or lot.menace == captive { freed.push(name_at(plot, seat).name) }
  }

  if freed.is_empty() { return "" }
  "That was the end of {name_at(plot, captive).his} hold over {series(freed)}."
}

// The words for the people and things in one dealing.
type Stage {
  first: Name,   // The proposer.
  second: Name,  // The answerer.
  first_lot: Lot,
  second_lot: Lot,
  bully: Text,
  food: Text,
  foods: Text,
  is_grudged: Bool,  // The answerer has wronged the proposer.
}

fn Stage.new(plot: Plot, scene: Scene, act: Act) -> Stage {
  first_lot = scene.lots[act.deal.proposer]
  Stage {
    first: name_at(plot, act.deal.proposer),
    second: name_at(plot, act.deal.answerer),
    first_lot,
    second_lot: scene.lots[act.deal.answerer],
    bully: if first_lot.menace is some(bully) { name_at(plot, bully).name } else { "the bully" },
    food: food_of(plot).one,
    foods: food_of(plot).several,
    is_grudged: first_lot.treated_by[act.deal.answerer] is :wronged,
  }
}

fn Stage.home(self) -> Str { home_name(@second_lot.home) }

fn Stage.proposal(self, kind: Kind) -> Text {
  Stage { first, second, .. } = self
  match kind {
    :ask_food => """
      {first.name} went to {second.name}. "You have {@foods} to spare, and I have none," {first.he}
      said. "Will you give me one?"
      """
    :ask_shelter => """
      {first.name} knocked at {@home()}, where {second.name} lived. "Let me in out of the cold,"
      {first.he} said. "I promise I'll be no trouble."
      """
    :ask_rescue => """
      "Help!" cried {first.name} from the net. "{second.title}, come and cut me loose!"
      """
    :ask_mercy if @first_lot.has_protector => """
      "I was better off before," said {first.name} to {second.name}. "Let me go!"
      """
    :ask_mercy => """
      "Let me go," {first.name} begged {second.name}. "Some day I may do you a good turn."
      """
    :ask_protection => """
      {first.name} ran to {second.name}. "{@bully} gives me no peace," {first.he} said. "I must have
      a protector, and it must be you!"
      """
    :offer_reward => """
      "Cut me out of this net," {first.name} called to {second.name}, "and you shall have a {@food}
      for your trouble."
      """
    :offer_collar => """
      {first.name} showed {second.name} a collar and a {@food}. "Wear the one and serve me,"
      {first.he} said, "and you may have the other."
      """
    :offer_shares => """
      "Help me haul that basket out of the ditch," said {first.name} to {second.name}, "and we'll go
      halves."
      """
    :flatter => """
      {first.name} came upon {second.name}, who had a {@food} in {second.his} mouth. "How splendid
      you look!" {first.he} said. "If your voice is half as fine, you have no equal in the wood.
      Won't you sing?"
      """
    :lure => """
      "Why make do with so little?" said {first.name} to {second.name}. "A whole cartload of
      {@foods} has spilled beyond the hill. Drop everything and run!" There was no such cart.
      """
    :false_alarm => """
      {first.name} came pelting up to {@home()}, where {second.name} lived. "Hunters!" {first.he}
      shouted. "Run for your life!" There were no hunters.
      """
    :threaten => """
      {first.name} stood over {second.name}. "Give me a {@food}," {first.he} said, "or you'll never
      sleep easy again."
      """
  }
}

fn Stage.agreement(self, deal: Deal) -> Text {
  Stage { first, second, .. } = self
  helper = match @second_lot.treated_by[deal.proposer] {
    :helped => "{second.name} had not forgotten {first.name}'s kindness. {second.he}"
    :wronged => "{second.name} let bygones be bygones. {second.he}"
    :even => "{second.name}"
  }

  match deal.kind {
    :ask_food => "{helper} picked out the best {@food}, and gave it to {first.name}."
    :ask_shelter => "{helper} opened the door, and made room by the fire."
    :ask_rescue => "{helper} worked at the cords until they parted, and {first.name} tumbled out."
    :ask_mercy => "{helper} looked at {first.name} a long while, and let {first.him} go."
    :ask_protection => """
      {helper} drove {@bully} off. "I ask nothing for it," {second.he} said. "You have my word."
      """
    :offer_reward => "{second.name} set to work on the cords, and soon had {first.name} out."
    :offer_collar => "{second.name} took the {@food}, and bent {second.his} neck for the collar."
    :offer_shares => "{second.name} took one handle and {first.name} the other, and up it came."
    :flatter => "{second.name} drew {second.him}self up and sang, and down fell the {@food}."
    :lure if @second_lot.food > 0 => """
      Off went {second.name}, over the hill and straight into a hunter's net, while {first.name}
      helped {first.him}self to all the food that {second.name} had left behind.
      """
    :lure => "Off went {second.name}, over the hill and straight into a hunter's net."
    :false_alarm => """
      {second.name} fled. When {second.he} crept back, {first.name} had moved in and barred the
      door.
      """
    :threaten => "Trembling, {second.name} handed one over."
  }
}

fn Stage.reason_to_refuse(self, choice: Choice, before: World) -> Text {
  deal = choice.act.deal
  mind = before.minds[deal.answerer]
  expects_betrayal = mind.expects_betrayal(before.scene, deal)
  is_doubtful = expects_betrayal or not mind.believes(before.scene, deal)
  words: Str = match choice.want {
    _ if is_doubtful and @first_lot.is_known_cheat() => "We've all heard your stories before,"
    _ if expects_betrayal => "I know your sort, and I don't trust you an inch,"
    _ if is_doubtful => "I know your sort, and I don't believe a word of it,"
    _ if deal.kind is :threaten => "Do your worst,"
    _ if @second_lot.treated_by[deal.proposer] is :wronged => "After the way you treated me?"
    :mastery => "You're far too useful,"
    :freedom => "Better hungry and free,"
    _ if @second_lot.treated_by[deal.proposer] is :helped => "That was then, and this is now,"
    _ if @is_grudged and deal.kind.manner is :request => "More fool you, to ask me,"
    _ if deal.kind.manner is :request => excuse(mind.nature)
    else => "No, thank you,"
  }

  """
    "{words}" said {@second.name}.
    """
}

table excuse(nature: Nature) -> Str {
  :thrifty => "You should have looked ahead, as I do,"
  :vain    => "What, and spoil my looks?"
  :idle    => "I was just about to have a nap,"
  :greedy  => "And what's in it for me?"
  :proud   => "Do you know to whom you are speaking?"
  :fierce  => "Be glad that I don't eat you,"
  :sly     => "Nothing would please me more, but alas, I'm busy,"
  _        => "What have you ever done for me?"
}

fn Stage.refusal(self, kind: Kind) -> Text {
  Stage { first, second, .. } = self
  match kind {
    :ask_food => "And {second.he} kept every crumb."
    :ask_shelter => "And {second.he} shut the door."
    :ask_rescue | :offer_reward => "And {second.he} left {first.name} dangling."
    :ask_mercy => "And {second.he} sent {first.name} back to work."
    :ask_protection => "And {second.he} turned {second.his} back."
    :offer_collar => "And {second.he} walked away with {second.his} neck bare."
    :offer_shares => "And the basket stayed where it was."
    :flatter => "And {second.he} kept a firm hold on the {@food}."
    :lure | :false_alarm => "And {second.he} stayed where {second.he} was."
    :threaten if @second_lot.has(:cold) =>
      "So {first.name} took to prowling after {second.him}, night after night."
    :threaten => "So {first.name} took to prowling about {second.his} door, night after night."
  }
}

fn Stage.betrayal(self, kind: Kind) -> Text {
  Stage { first, second, .. } = self
  match kind {
    :ask_shelter => """
      But no sooner was {first.name} warm than {first.he} pushed {second.name} outside and barred
      the door.
      """
    :ask_protection => """
      But then {second.name} turned to {first.name}. "What I protect, I own," {second.he} said, and
      made {first.him} {second.his} servant.
      """
    :offer_reward => """
      "Your reward?" laughed {first.name}. "You've had the honor of helping me." And {first.he} kept
      the {@food}.
      """
    :offer_shares => """
      "One is mine because I found it," said {first.name}, "and the other because I say so." And
      {first.he} took both.
      """
    :flatter => """
      {first.name} snapped it up. "A fine voice," {first.he} said. "A pity about the wits."
      """
    else => panic("nobody is trusted in this dealing")
  }
}

fn Stage.good_faith(self, kind: Kind) -> Text {
  Stage { first, second, .. } = self
  match kind {
    :ask_shelter => "{first.name} was as good as {first.his} word, and no trouble at all."
    :ask_protection => "{second.name} was as good as {second.his} word, and asked for nothing."
    :offer_reward => "{first.name} paid the {@food}, as promised, and they parted friends."
    :offer_shares => "{first.name} shared fairly, one {@food} each, and they parted friends."
    :flatter => "{first.name} picked it up, dusted it off and handed it back."
    else => panic("nobody is trusted in this dealing")
  }
}
