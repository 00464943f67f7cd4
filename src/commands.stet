// Makes sense of a typed line. Case and punctuation don't matter.
import ./animals { Species }
import ./conduct { Conduct }
import ./morals { Moral }
import ./outcomes { Outcome }

pub type Command =
  | help
  | list_animals
  | list_morals
  | find_casts
  | choose_cast(List<Species>)
  | choose_moral(Moral)
  | choose_star(Species?)
  | tell
  | another
  | go_on
  | finish
  | why(Reference)
  | why_moral
  | insist(Reference)
  | insist_vaguely(Species?)  // In words that point to no one choice, with the first animal named.
  | pick(Size)                // One of the choices or casts that he last offered, by its position.
  | print_copy
  | quit

// How a listener points to a moment in the story. With nothing, it's the latest choice.
pub type Reference = line(Int) | latest(Species?, words: List<Text>)

// Whether it's just a line, just an animal or nothing, with no words for him to guess by.
pub spec fn Reference.is_plain(self) -> Bool {
  if self is :latest(_, words) { words.is_empty() } else { true }
}

pub type Confusion =
  | unknown_command
  | unknown_animal(Text)
  | too_few_animals
  | unknown_star
  | unknown_conduct
  | unknown_outcome(Conduct)
  | no_line_or_animal
  | no_such_line
  | no_choice_yet(Species?)
  | no_story
  | unfinished_story
  | no_moral
  | not_a_choice
  | not_on_offer

pub fn parse(line: Str) -> Command {
  // A line that begins with insist or no is never taken for another command, and it points to a
  // choice only in one of the plain forms.
  claim if succeeds {
    (words_of(line) is ["insist" | "no", ..]) == (result is :insist(_) | :insist_vaguely(_))
  }

  claim if succeeds and result is :insist(reference) {
    reference.is_plain() and spells(words_of(line)[1..], reference)
  }

  // A question points to a choice only by a number, or in one of the same plain forms.
  claim if succeeds and result is :why(reference) {
    reference is :line(_) or spells(words_of(line)[1..], reference)
  }

  words = words_of(line)
  verb = words.first() else return :go_on
  rest = words[1..]
  match verb {
    "cast" => return :choose_cast(parse_cast(rest))
    "moral" => return :choose_moral(parse_moral(rest))
    "those" => return :choose_moral(parse_moral(words))
    "star" => return :choose_star(parse_star(rest))
    "why" if rest.has("moral") => return :why_moral
    "why" => return :why(parse_reference(rest))
    "insist" | "no" => return parse_insistence(rest)
    else => {}
  }

  if rest.is_empty() and verb.bytes is ['a'..='z'] { return :pick(Int(verb[0] - 'a')) }
  match words.join(" ") {
    "help" => :help
    "animals" => :list_animals
    "morals" => :list_morals
    "casts" => :find_casts
    "tell" | "tell it" | "begin" => :tell
    "copy" => :print_copy
    "another" => :another
    "next" | "go on" => :go_on
    "rest" | "finish" => :finish
    "quit" | "exit" | "bye" => :quit
    else => fail Confusion.unknown_command
  }
}

// Splits a line into lower-case words and numbers, so that "Moral 3a!" has three.
fn words_of(line: Str) -> List<Text> {
  var spaced = "", was_digit = false
  for char in line.chars {
    is_punctuation = char is '‘' | '’' | '“' | '”' | '…' | '–' | '—'
    is_kept = char is 'a'..='z' | 'A'..='Z' | '0'..='9'
      or (Int(char) > 127 and not char.is_unsafe_to_print() and not is_punctuation)
    if not is_kept or char.is_digit() != was_digit { spaced.push(' ') }
    if is_kept { spaced.push_char(char.lower_ascii()) }
    was_digit = char.is_digit()
  }

  spaced.words().list().map(word => "{word}")
}

fn parse_cast(words: [Text]) -> List<Species> {
  var cast = List<Species>()
  for word in words {
    if word is "the" | "a" | "an" | "and" { continue }
    cast.push_unique(Species.from_name(word) else fail Confusion.unknown_animal(word))
  }

  if cast.size < 2 { fail Confusion.too_few_animals }
  cast
}

fn parse_star(words: [Text]) -> Species? {
  match words {
    ["anyone"] => none
    [name] | ["the", name] if Species.from_name(name) is some(star) => star
    else => fail Confusion.unknown_star
  }
}

fn parse_reference(words: [Text]) -> Reference {
  if words.first_where(word => is_number(word)) is some(digits) {
    return :line(digits.to_int() else fail Confusion.no_such_line)
  }

  :latest(first_animal(words), words: copy words)
}

// Whether these words, after insist or no, are one of the ways to write this reference.
spec fn spells(words: [Text], reference: Reference) -> Bool {
  match reference {
    :line(number) => words is [digits] | ["line", digits] and digits.to_int() == number
    :latest(some(species), _) =>
      words is [name] | ["the", name] and Species.from_name(name) == species
    :latest(none, _) => words.is_empty()
  }
}

// Insisting changes the story, so he takes only the forms that leave him nothing to guess.
fn parse_insistence(words: [Text]) -> Command {
  animal = first_animal(words)
  match words {
    [word] | ["line", word] if is_number(word) => :insist(parse_reference(words))
    [_] | ["the", _] if animal is not none => :insist(:latest(animal, words: []))
    [] => :insist(:latest(none, words: []))
    else => :insist_vaguely(animal)
  }
}

fn is_number(word: Str) -> Bool { word.bytes.all(byte => byte.is_digit()) }

fn first_animal(words: [Text]) -> Species? {
  words.filter_map(word => Species.from_name(word)).first()
}

// The letter that stands for an item in a list.
pub fn letter(index: Size) -> Text {
  require index < 26

  "{Char(u8(index) + 'a')}"
}

// Other ways to say some of the conduct.
const conduct_synonyms: List<(Text, Conduct)> = [
  ("lie", :lie),
  ("cry wolf", :lie),
  ("play tricks", :lie),
  ("break a promise", :break_word),
  ("break their promises", :break_word),
  ("keep their promises", :keep_word),
  ("are greedy", :grasp),
  ("believe every rumour", :heed_rumor),
  ("take in a stranger", :take_in),
  ("look before they leap", :think_twice),
]

const max_conduct_words =
  Conduct.all.map(conduct => conduct.phrase.words().count()).max() else panic("there is conduct")

// Each half may be its number or letter in the list, or its phrase, or enough words from the start
// of the phrase to tell it from the others.
fn parse_moral(all_words: [Text]) -> Moral {
  words = if all_words is ["those", "who", ..] { all_words[2..] } else { all_words }
  var longest: Conduct? = none
  for split in 1..=min(words.size, max_conduct_words) {
    conduct = parse_conduct(words[..split].join(" ")) else continue
    if parse_outcome(words[split..].join(" ")) is some(outcome) {
      return Moral { conduct, outcome }
    }

    longest = conduct
  }

  fail Confusion.unknown_outcome(longest else fail Confusion.unknown_conduct)
}

fn parse_conduct(text: Str) -> Conduct? {
  if text.to_int() is some(number) { return Conduct.all.get(number - 1) }
  if conduct_synonyms.first_where(((phrase, _)) => phrase == text) is some((_, conduct)) {
    return conduct
  }

  [conduct] = Conduct.all.filter(each => begins(each.phrase, text)) else return none
  conduct
}

fn parse_outcome(text: Str) -> Outcome? {
  [outcome] = Outcome.all.filter(each => letter(Int(each)) == text or begins(each.phrase, text))
    else return none
  outcome
}

fn begins(phrase: Str, words: Str) -> Bool { "{phrase} ".starts_with("{words} ") }
