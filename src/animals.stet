// The animals that the fabulist knows, and what they care about.

// Something that an animal can want. Each phrase follows "she wanted".
pub table Want | phrase: Str {
  food         | "something to eat"
  plenty       | "more than a bare supper"
  roof         | "a roof to call home"
  freedom      | "to be free"
  safety       | "to be safe"
  praise       | "to be admired"
  mastery      | "to have a servant"
  dread        | "to be feared"
  gratitude    | "to repay a kindness"
  kindness     | "to see nobody in trouble"
  revenge      | "to pay off an old score"
  conscience   | "a clear conscience"
  goodwill     | "to be obliging"
  ease         | "to be spared the bother"
}

// An honest animal is one that others can safely take at its word. A shrewd one knows its
// neighbors' natures, where the rest think well of everyone until they learn better.
pub table Nature | is_honest: Bool | is_shrewd: Bool {
  kind           | true            | false
  thrifty        | true            | false
  timid          | true            | false
  vain           | true            | false
  idle           | true            | false
  wise           | true            | true
  spiteful       | true            | false
  greedy         | false           | false
  proud          | false           | false
  fierce         | false           | false
  sly            | false           | true
}

// How much an animal of this nature cares about a want. Everyone cares a little for conscience,
// goodwill and ease, so that there's a want on each side of any choice.
pub inline table weight(want: Want, nature: Nature) -> u8 {
  :food       | :idle                     => 14
  :food       | _                         => 8
  :plenty     | :greedy                   => 6
  :plenty     | :sly or :proud or :fierce => 4
  :plenty     | _                         => 2
  :roof       | _                         => 4
  :freedom    | _                         => 10
  :safety     | :timid                    => 12
  :safety     | :kind or :idle            => 9
  :safety     | _                         => 7
  :praise     | :vain                     => 5
  :praise     | _                         => 0
  :mastery    | :proud                    => 9
  :mastery    | :fierce or :sly           => 6
  :mastery    | _                         => 2
  :dread      | :fierce                   => 4
  :dread      | _                         => 0
  :gratitude  | :sly or :fierce           => 0
  :gratitude  | _                         => 6
  :kindness   | :kind                     => 6
  :kindness   | :timid or :wise           => 4
  :kindness   | _                         => 0
  :revenge    | :kind                     => 0
  :revenge    | :spiteful                 => 7
  :revenge    | :timid or :wise           => 4
  :revenge    | _                         => 3
  :conscience | :sly or :fierce           => 1
  :conscience | :greedy or :proud         => 1
  :conscience | :spiteful                 => 8
  :conscience | _                         => 30
  :goodwill   | _                         => 1
  :ease       | _                         => 2
}

pub type Strength = small | middling | great

pub fn Strength.exceeds(self, other: Strength) -> Bool { Int(self) > Int(other) }

// The fabulist may give an animal any of its three natures, and prefers the first.
pub table Species | title: Str    | is_female: Bool | strength: Strength | natures: [Nature; 3] {
  ant             | "Ant"         | true            | :small             | [:thrifty, :wise, :kind]
  bear            | "Bear"        | false           | :great             | [:greedy, :kind, :fierce]
  cat             | "Cat"         | true            | :middling          | [:sly, :idle, :vain]
  crow            | "Crow"        | true            | :small             | [:vain, :wise, :greedy]
  dog             | "Dog"         | false           | :middling          | [:greedy, :kind, :idle]
  donkey          | "Donkey"      | false           | :middling          | [:idle, :vain, :kind]
  eagle           | "Eagle"       | true            | :great             | [:proud, :fierce, :thrifty]
  fox             | "Fox"         | false           | :middling          | [:sly, :greedy, :vain]
  frog            | "Frog"        | false           | :small             | [:timid, :vain, :spiteful]
  goat            | "Goat"        | true            | :middling          | [:thrifty, :greedy, :kind]
  grasshopper     | "Grasshopper" | false           | :small             | [:idle, :vain, :kind]
  hare            | "Hare"        | false           | :small             | [:vain, :timid, :sly]
  lion            | "Lion"        | false           | :great             | [:proud, :kind, :fierce]
  mouse           | "Mouse"       | true            | :small             | [:kind, :timid, :thrifty]
  owl             | "Owl"         | true            | :small             | [:wise, :thrifty, :proud]
  sheep           | "Sheep"       | true            | :small             | [:timid, :kind, :idle]
  stork           | "Stork"       | true            | :middling          | [:spiteful, :kind, :wise]
  wolf            | "Wolf"        | false           | :great             | [:fierce, :sly, :proud]
}

expect Species.all.all(species => species.title.lower_ascii() == species.name)
expect Nature.all.all(nature => nature.is_honest == (weight(:conscience, nature) > 1))
