const protector = Moral { conduct: :demand_protector, outcome: :lose_freedom }

test "a moral can be written out, shortened or picked from the lists" {
  line = each(
    "Those who demand a protector lose their freedom.",
    `moral "those who demand a protector lose their freedom"`,
    "moral demand lose their freedom",
    "moral 3 a",
    "MORAL 3a",
  )
  expect parse(line) == :choose_moral(protector)
}

test "every moral reads back as itself" {
  for conduct in Conduct.all {
    for outcome in Outcome.all {
      moral = Moral { conduct, outcome }
      expect parse(moral.sentence()) == :choose_moral(moral)
      expect parse("moral {Int(conduct) + 1} {letter(Int(outcome))}") == :choose_moral(moral)
    }
  }
}

test "he doesn't guess at a moral that he doesn't know" {
  expect parse("those who lie are not believed")
    == :choose_moral(Moral { conduct: :lie, outcome: :disbelieved })
  expect parse("those who never help others go hungry") fails :unknown_conduct
  expect parse("those who help others never go hungry") fails :unknown_outcome(:help)
  expect parse("those who flatter lose their") fails :unknown_outcome(:flatter)
  expect parse(
    each("moral", "moral 0 a", "moral 20 a", "moral 99999999999999999999 a")
  ) fails :unknown_conduct
  expect parse("moral 4 z") fails :unknown_outcome(:flatter)
}

test "a cast is two or more different animals" {
  expect parse("cast the Fox, a crow and an Owl") == :choose_cast([:fox, :crow, :owl])
  expect parse("cast fox dragon") fails :unknown_animal("dragon")
  expect parse(each("cast", "cast fox", "cast fox fox")) fails :too_few_animals
}

test "a star is one animal, or anyone" {
  for species in Species.all {
    expect parse("star {species.name}") == :choose_star(species)
    expect parse("Star the {species.title}!") == :choose_star(species)
  }

  expect parse("star anyone") == :choose_star(none)
  line = each(
    "star",
    "star the",
    "star horse",
    "star a hare",
    "star fox, crow",
    "star hare hare",
    "star the anyone",
    "star anyone else",
  )
  expect parse(line) fails :unknown_star
}

expect parse("") == :go_on and parse("  Go on!") == :go_on
expect parse("sing") fails :unknown_command

test "copy takes no other words" {
  expect parse(each("copy", " Copy!")) == :print_copy
  expect parse(each("copy that", "copy 2", "copy moral")) fails :unknown_command
}

test "every synonym is understood" {
  for (phrase, conduct) in conduct_synonyms {
    expect parse("those who {phrase} eat well")
      == :choose_moral(Moral { conduct, outcome: :eat_well })
  }
}

test "pasted quotes, ellipses and dashes aren't parts of words" {
  expect parse(each("‘Those who flatter eat well’", "those who flatter eat well…"))
    == :choose_moral(Moral { conduct: :flatter, outcome: :eat_well })
  expect parse("cast fox–crow") == :choose_cast([:fox, :crow])
  expect parse(each("insist — 1", "insist -1")) == :insist(:line(1))
}

// What he makes of a line, whether or not he follows it.
fn reading_of(line: Str) -> (Command?, Confusion?) {
  command = parse(line) catch confusion { return (none, confusion) }
  (command, none)
}

test "in every command, a pasted mark is as good as a comma, wherever it falls" {
  line = each(
    "",
    "b",
    "go on",
    "cast fox crow",
    "star the hare",
    "moral 3a",
    "those who lie go hungry",
    "why the fox",
    "why moral",
    "insist line 12",
    "no the crow",
  )
  for at in 0..=line.size {
    for mark in "‘’“”…–—".chars {
      expect reading_of("{line[..at]}{mark}{line[at..]}") == reading_of("{line[..at]},{line[at..]}")
    }
  }
}
