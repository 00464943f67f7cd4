import ./helpers { fable_of, fables_in, run_together }
import ./ledgers { Account, histories }
import ./morals { Moral, attach }
import ./outcomes { Outcome }
import ./plots { Mishap, Role }
import ./samples { AnyTale, assorted_tales, fox_and_crow, sheep_and_protector }
import ./tales { Bar, Tale }

fn reasons(plot: Plot) -> List<Text> { Tale(plot).steps.map(step => why_step(plot, step)) }

test "the fox knew what he was about, and the crow didn't" {
  expect reasons(fox_and_crow()) == [
    "The Fox chose to flatter the Crow because he wanted something to eat. He knew that the Crow was vain. He expected her to sing. He meant all along to snatch the cheese.",
    "The Crow chose to sing because she wanted to be admired. She took the Fox to be kind, when really he was sly. She believed what she was told, and that was her mistake. She supposed that the Fox would then hand the cheese back.",
    "The Fox chose to snatch the cheese because he wanted something to eat. That mattered more to him than fair play.",
  ]
}

test "the sheep mistook her protector, and then hoped against hope" {
  sheep = reasons(sheep_and_protector())
  expect sheep[0].contains("She took the Lion to be kind, when really he was proud.")
  expect sheep[0].ends_with("She supposed that the Lion would then ask nothing in return.")

  // She's timid, but that changed nothing.
  expect sheep[1].contains("He took the Sheep to be kind. ")
  expect sheep[3].ends_with("She expected to be refused, but thought it worth a try.")
}

test "one who believes a lie but stays put isn't told that it made a mistake" {
  plot = Plot {
    roles: [
      Role { species: :bear, nature: :greedy, start: :hungry },
      Role { species: :frog, nature: :vain },
    ],
  }

  tale = Tale(plot)
  lure = tale.alternatives(0).first_where(choice => choice.act.deal.kind is :lure)
    else panic("he could tell of a feast")
  expect why_step(plot, tale.insisting(0, lure).steps[1])
    == "The Frog chose to stay put because he wanted to be spared the bother. He took the Bear to be kind, when really he was greedy. He believed what he was told, though it wasn't true."
}

test "every choice can be explained, by the want that it was made for" (any_tale: AnyTale) {
  tale = any_tale.tale()
  for step in tale.steps {
    :choice(choice) = step.event else continue
    expect why_step(tale.plot, step).contains("wanted {choice.want.phrase}.")
  }
}

test "why speaks of a mistake only where an animal goes along with a lie" {
  for tale in assorted_tales() {
    for step in tale.steps {
      if not why_step(tale.plot, step).contains("mistake") { continue }
      expect step.act() is some(Act { deal, move: :agree }) and deal.kind.manner is :trick
    }
  }
}

// Whether these words, after "she would", are true of an animal's history from the conduct on.
fn is_borne_out(words: Str, history: [Account]) -> Bool {
  (first, last) = (history[0], history[history.size - 1])
  news = history[1..].flat_map(account => account.news)
  is_poorer = last.food < first.own_food()
  is_turned_out = first.own_house() is not none and last.own_house() != first.own_house()
  match words {
    "still have been free" => first.is_free() and last.is_free()
    "still have had a home" => first.house is not none and last.house is not none
    "not have been left the poorer by anyone" => not news.has(:robbed) and not news.has(:evicted)
    "not have been left with less to eat by anyone" => not news.has(:robbed)
    "have kept a good name" => not last.is_known_cheat and not news.has(:doubted)
    "not have been left in trouble" => last.troubles().is_empty()
    "have been left in trouble, with no help" => not last.troubles().is_empty()
      and not news.any(each => each is :granted(_) | :paid_for_rescue)
    "not have gone free" => not last.is_free() and not turns(history, each => each.is_free())
    "not have stayed free" => not last.is_free() and turns(history, each => each.is_free())
    "not have been free in the end" => not last.is_free()
    "have had nothing to fear" =>
      last.bully is none and not turns(history, each => each.bully is not none)
    "have had nothing to fear in the end" => last.bully is none
    "have been left in fear" => last.bully is not none
    "have been left the poorer" => is_poorer or is_turned_out
    "have had something to eat" => last.food > 0
    "have had a roof" => last.house is not none
    "have gained nothing to eat" => not news.has(:fed)
    "have been no better fed in the end" => last.food <= first.own_food()
    "have been left out in the cold" => last.house is none
    "not have been cheated" => not news.has(:cheated)
    "have won no friend" => history.all(each => first.friends.has_all(each.friends))
    "have had no new friend in the end" => first.friends.has_all(last.friends)
    "have made no enemy" => history.all(each => first.enemies.has_all(each.enemies))
    "have had no new enemy in the end" => first.enemies.has_all(last.enemies)
    else => panic("no listener has read this sentence")
  }
}

// Whether some line makes this true of the animal.
fn turns(history: [Account], is_so: fn(Account) -> Bool) -> Bool {
  for at in 1..history.size {
    if is_so(history[at]) and not is_so(history[at - 1]) { return true }
  }

  false
}

// What `why moral` says, run together.
fn justification(fable: Fable) -> Text {
  var page = Page()
  why_moral(fable, edit page)
  run_together(page)
}

// Expects each moral of the story to be justified by the whole of its replay, and then by a
// sentence that the replay bears out. Returns those sentences.
fn check_justifications(tale: Tale) -> List<Text> {
  var closings = List<Text>()
  for fable in fables_in(tale, _ => true) {
    at = fable.at
    hero = name_at(tale.plot, fable.hero)
    replay = tale.replayed(at, Bar { seat: fable.hero, conduct: fable.moral.conduct })
    lines = replay.steps[at..].map(step => " - {telling.step_text(tale.plot, step)}").join("")
    lead = if lines.is_empty() {
      "nothing more would have happened."
    } else {
      "it would have gone like this:"
    }

    opening = "Had {hero.name} not {fable.moral.conduct.if_not}, at line {at + 1} or after, {lead}"
    said = justification(fable)
    closing = said.strip_prefix("{opening}{lines} So {hero.he} would ")?.strip_suffix(".")
      else panic("this isn't the replay: {said}")
    expect is_borne_out(closing, histories(replay)[fable.hero][at..])
    closings.push(closing)
  }

  closings
}

test "why moral tells the replay of a drawn story, and closes with what's true of it" (
  any_tale: AnyTale,
) {
  _ = check_justifications(any_tale.tale())
}

test "every outcome's closing sentence is borne out by the replays that it follows" {
  closings = Set.of(assorted_tales().flat_map(tale => check_justifications(tale)))
  for outcome in Outcome.all { expect closings.has(outcome.otherwise) }
}

test "he doesn't deny the freedom or the help that a replay shows, though neither lasts" {
  // Barred from asking, the Fox buys his way out of the net, and then walks into another.
  tale = Tale(Plot {
    roles: [
      Role { species: :fox, nature: :vain, start: :netted },
      Role { species: :crow, nature: :wise },
    ],
    mishap: Mishap { kind: :net, victim: 0 },
  })

  fable = fable_of(tale, :ask_help, :go_free)
  expect justification(fable).contains("soon had the Fox out.")
  expect justification(fable).ends_with("So he would not have stayed free.")

  // A rescue that's paid for is help all the same.
  expect Outcome.find_help.judge(tale, 0, 0) == :yes
  expect attach(tale, Moral { conduct: :ask_help, outcome: :find_help })?.hero is none
}

test "an owl who lets in her own master has taken in the homeless, and not a stranger" {
  tale = Tale(Plot {
    roles: [
      Role { species: :dog, nature: :greedy, start: :homeless },
      Role { species: :owl, nature: :wise, start: :held_by(0) },
    ],
  })

  fable = fable_of(tale, :take_in, :go_free)
  expect fable.moral.sentence() == "Those who take in the homeless win their freedom."
  expect justification(fable).starts_with("Had the Owl not taken in the homeless, at line 2")
}
