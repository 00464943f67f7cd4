// The names and small pieces of grammar that the fabulist's sentences are built from.
import ./animals { Species }
import ./dealings { Seat, max_players }
import ./plots { Plot }

// The ways to refer to one animal. The fields are named for a male, and hold the right words for
// either sex.
pub data Name { name: Text, title: Text, he: Text, him: Text, his: Text }

pub fn name_of(species: Species) -> Name {
  (he, him, his) = if species.is_female { ("she", "her", "her") } else { ("he", "him", "his") }
  Name { name: "the {species.title}", title: species.title, he, him, his }
}

pub fn name_at(plot: Plot, seat: Seat) -> Name { name_of(plot.roles[seat].species) }

pub table Food | one: Str     | several: Str {
  cheese       | "cheese"     | "cheeses"
  loaf         | "loaf"       | "loaves"
  pie          | "pie"        | "pies"
  honey_cake   | "honey cake" | "honey cakes"
  dumpling     | "dumpling"   | "dumplings"
}

// All the food in one story is of one sort, which depends on who is in it.
pub fn food_of(plot: Plot) -> Food {
  Food.all[plot.roles.sum(role => Int(role.species)) % Food.all.size]
}

const homes: [Str; max_players] = [
  "the old barn", "the hollow oak", "the dry cave", "the ruined mill",
]

pub fn home_name(home: Seat?) -> Str { homes[home else panic("only a home that exists is named")] }

// Joins phrases as in "a, b and c".
pub fn series(items: [Text], conjunction: Str = "and") -> Text {
  last = items.last() else return ""
  if items.size == 1 { last } else { "{items[..items.size - 1].join(", ")} {conjunction} {last}" }
}

pub fn with_article(phrase: Str) -> Text {
  if phrase.get(0) is some('a' | 'e' | 'i' | 'o' | 'u') { "an {phrase}" } else { "a {phrase}" }
}

// Runs lines together, and capitalizes the start of the text and whatever follows a full stop, so
// that a name can stand anywhere in a sentence.
pub fn sentences(text: Str) -> Text {
  var result = "", is_start = true
  for letter in text.words().list().join(" ").chars {
    result.push_char(if is_start { letter.upper_ascii() } else { letter })
    if letter is not ' ' | '"' { is_start = letter == '.' }
  }

  result
}

expect sentences(" the Fox\nran. \"the net!\" he said.") == `The Fox ran. "The net!" he said.`
expect series(["a"]) == "a" and series(["a", "b", "c"], "or") == "a, b or c"
expect with_article("idle Cat") == "an idle Cat"
