// Conversations in which a listener asks why.
import ./helpers { fable_of }
import ./listeners { LinesTold, Words, line_pointed_to }
import ./morals { Moral, admit }
import ./plots { Mishap, Plot, Role }
import ./samples { assorted_tales }
import ./session { Session, flattery, hear, ordered, telling_of, telling_of_protector }
import ./tales { Tale }

test "a listener can ask about any choice that has been told" {
  var session = ordered([flattery, "cast fox crow"])
  expect hear(edit session, "why") == "I haven't begun a story yet."
  _ = hear(edit session, "tell")
  expect hear(edit session, "why") == "Nobody has made a choice yet."
  _ = hear(edit session, "")
  expect hear(edit session, "why?").starts_with("On 1: The Fox chose to flatter the Crow because")
  expect hear(edit session, "why crow") == "The Crow has made no choice in what I've told."
  expect hear(edit session, each("why 0", "why 2", "why 99999999999999999999"))
    .starts_with("I haven't told a line")

  _ = hear(edit session, "rest")
  expect hear(edit session, "why 2").starts_with("On 2: The Crow chose to sing")
  expect hear(edit session, "why the fox").starts_with("On 3: ")
  expect hear(edit session, "Why did the Fox flatter the Crow?").starts_with("On 1: ")
}

test "asked about the first of two calls for help, he explains that one" {
  tale = Tale(Plot {
    roles: [
      Role { species: :fox, nature: :vain },
      Role { species: :sheep, nature: :idle },
      Role { species: :wolf, nature: :sly, start: :hungry },
    ],
    mishap: Mishap { kind: :net, victim: 2 },
  })

  fable = fable_of(tale, :lie, :disbelieved)
  var session = telling_of(fable, tale.steps.size)
  expect hear(edit session, "why did the wolf call to the fox for help?").starts_with("On 5: ")
  expect hear(edit session, "why did wolf call to sheep for help").starts_with("On 7: ")
  expect session.reply("why did the wolf call for help?").lines == [
    "Which of the Wolf's choices do you mean? Type why and its line number.",
    "  1. flatter the Fox",
    "  3. snatch the dumpling",
    "  5. call to the Fox for help",
    "  7. call to the Sheep for help",
  ]
}

test "a question that names no line and none of his animals isn't taken for the latest choice" {
  line = each("why horse", "why line two", "why did the horse sing", "why the", "why did")
  var unbegun = Session(0), session = telling_of_protector(each(0, 5))
  expect hear(edit unbegun, line) == "I haven't begun a story yet."
  expect hear(edit session, line) == "Tell me which line or animal you mean, as in: why 2"
}

test "he shows what a moral rests on, once he has drawn it" {
  var session = ordered([flattery, "cast fox crow", "tell", ""])
  expect hear(edit session, "why moral") == "I haven't drawn a moral from this story."
  _ = hear(edit session, "rest")
  expect session.reply("Why that moral?").lines == [
    "Had the Crow not listened to flattery, at line 2 or after, it would have gone",
    "like this:",
    `  - "No, thank you," said the Crow. And she kept a firm hold on the cheese.`,
    "So she would not have been left the poorer by anyone.",
  ]
}

test "with no deed of his in my question, why guesses no more than insist does" (
  words: Words,
  told: LinesTold,
) {
  var session = telling_of_protector(told)
  question = words.map(word => word.text()).join(" ")
  reply = hear(edit session, "why {question}")
  number = words.first_where(word => word is :number(_))
  if line_pointed_to(if number is some(word) { [word] } else { words }, told) is some(line) {
    expect reply.starts_with("On {line}: ")
  } else if number is not none {
    expect reply == "I haven't told a line with that number."
  } else {
    expect reply
      == hear(edit session, "insist {question}")
        .replace("should change", "do you mean")
        .replace("insist", "why")
  }
}

// Letters and spaces only, in lower case and without "the".
fn bare(text: Str) -> Text {
  var kept = ""
  for char in text.lower_ascii().chars {
    if char is 'a'..='z' | ' ' { kept.push_char(char) }
  }

  kept.words().filter(word => word != "the").join(" ")
}

// The animal and the deed that an answer to `why` is about.
fn choice_in(answer: Str) -> (Text, Text)? {
  (opening, rest) = answer.cut_text(" chose to ")
  (bare(try opening.cut(':').1), "{(try rest).cut_text(" because ").0}")
}

// His own words for a deed, other ways to write them, and words that are only like them.
fn wordings(deed: Str) -> List<Text> {
  ["{deed}?", bare(deed).upper_ascii(), deed.cut_last(' ').0, "not {deed}", "{deed} again", ""]
}

test "why explains the choice that I pointed to, or asks which I mean" {
  var has_met_a_repeat = false
  for tale in assorted_tales().first_items(30) {
    fable = admit(tale, Moral { conduct: :lie, outcome: :cheated }, 0, none) else continue

    // He hasn't told the last line, though I ask about its deed too.
    var session = telling_of(fable, tale.steps.size - 1)
    var answers = List<Text>(), whole = telling_of(fable, tale.steps.size)
    for line in 1..=tale.steps.size { answers.push(hear(edit whole, "why {line}")) }
    told = answers[..answers.size - 1]
    before = copy session
    deeds = Set.of(answers.filter_map(answer => choice_in(answer)?.1)).keys()
    for role in tale.plot.roles {
      (name, title) = (role.species.name, role.species.title)
      own = told.filter(answer => choice_in(answer)?.0 == name)
      for words in deeds.flat_map(deed => wordings(deed)) {
        reply = hear(edit session, "Why did the {title} {words}")
        meant =
          own.filter(answer => choice_in(answer) is some((_, deed)) and bare(deed) == bare(words))
        if meant.size > 1 { has_met_a_repeat = true }
        if meant.last() is some(latest) {
          expect reply == latest
        } else if own.is_empty() {
          expect reply == "The {title} has made no choice in what I've told."
        } else {
          expect reply.starts_with("Which of the {title}'s choices do you mean? ")
        }
      }
    }

    expect session == before
  }

  expect has_met_a_repeat
}
