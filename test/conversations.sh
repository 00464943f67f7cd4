#!/bin/sh
# Whole conversations with the built program, $PROGRAM, compared word for word.
set -eu

# Types the lines that are marked with >, and expects the others in reply, after the greeting.
converse() {
  cat > conversation
  { "$PROGRAM" < /dev/null; grep -v '^>' conversation; } > expected
  sed -n 's/^> *//p' conversation | "$PROGRAM" | diff expected -
}

# Insisting in words lists the animal's choices, and a line number then changes one.
converse <<'END'
> those who demand a protector lose their freedom
The moral is to be: Those who demand a protector lose their freedom.
Pick a cast, as in: cast fox, crow

> cast sheep, wolf, lion
The cast is the Sheep, the Wolf and the Lion.
Type tell when you're ready.

> tell
In a wood at the edge of a farm there lived a fierce Wolf, a proud Lion and a
timid Sheep. The Sheep lived in fear of the Wolf, who prowled about her door.
(Press Enter to go on, or type rest. Interrupt with why or insist.)

> rest
 1. The Sheep ran to the Lion. "The Wolf gives me no peace," she said. "I must
    have a protector, and it must be you!"
 2. The Lion drove the Wolf off. "I ask nothing for it," he said. "You have my
    word."
 3. But then the Lion turned to the Sheep. "What I protect, I own," he said,
    and made her his servant.
 4. "I was better off before," said the Sheep to the Lion. "Let me go!"
 5. "You're far too useful," said the Lion. And he sent the Sheep back to
    work.
And so the Sheep was left in the Lion's service.

MORAL: Those who demand a protector lose their freedom.

> insist that the lion keep his word
Which of the Lion's choices should change? Type insist and its line number.
  2. drive the bully off
  3. make the Sheep his servant
  5. keep his servant

> insist that the lion refuse the sheep
Which of the Lion's choices should change? Type insist and its line number.
  2. drive the bully off
  3. make the Sheep his servant
  5. keep his servant

> insist 3
Very well. It went like this instead.
 3. The Lion was as good as his word, and asked for nothing.

> rest
 4. "Why make do with so little?" said the Lion to the Wolf. "A whole cartload
    of dumplings has spilled beyond the hill. Drop everything and run!" There
    was no such cart.
 5. Off went the Wolf, over the hill and straight into a hunter's net, while
    the Lion helped himself to all the food that the Wolf had left behind.
 6. "Help!" cried the Wolf from the net. "Sheep, come and cut me loose!"
 7. "After the way you treated me?" said the Sheep. And she left the Wolf
    dangling.
 8. "Help!" cried the Wolf from the net. "Lion, come and cut me loose!"
 9. "More fool you, to ask me," said the Lion. And he left the Wolf dangling.
And so the Wolf was left in the net and with nothing to eat.

I must admit that this no longer shows that those who demand a protector lose
their freedom. It has a moral of its own.
MORAL: Those who grasp at more lose their freedom.

END

# Words that he can't be sure of leave the story as it was.
converse <<'END'
> those who listen to flattery lose what they have
The moral is to be: Those who listen to flattery lose what they have.
Pick a cast, as in: cast fox, crow

> cast fox, crow
The cast is the Fox and the Crow.
Type tell when you're ready.

> tell
In a wood at the edge of a farm there lived a vain Crow and a sly Fox. The Fox
had eaten nothing for days.
(Press Enter to go on, or type rest. Interrupt with why or insist.)

>
 1. The Fox came upon the Crow, who had a cheese in her mouth. "How splendid
    you look!" he said. "If your voice is half as fine, you have no equal in
    the wood. Won't you sing?"

>
 2. The Crow drew herself up and sang, and down fell the cheese.

> insist that the crow sing
Which of the Crow's choices should change? Type insist and its line number.
  2. sing

> No, the Crow should sing at line 2!
Which of the Crow's choices should change? Type insist and its line number.
  2. sing

> insist horse
Tell me which line or animal you mean, as in: insist 2

> no thanks
Tell me which line or animal you mean, as in: insist 2

> insist 2 3
Tell me which line or animal you mean, as in: insist 2

> rest
 3. The Fox snapped it up. "A fine voice," he said. "A pity about the wits."
And so the Crow was left with nothing to eat.

MORAL: Those who listen to flattery lose what they have.

END

# Before a story, before an animal's first choice, and the forms that do point to a choice.
converse <<'END'
> those who demand a protector lose their freedom
The moral is to be: Those who demand a protector lose their freedom.
Pick a cast, as in: cast fox, crow

> cast sheep, wolf, lion
The cast is the Sheep, the Wolf and the Lion.
Type tell when you're ready.

> insist that the lion keep his word
I haven't begun a story yet.

> tell
In a wood at the edge of a farm there lived a fierce Wolf, a proud Lion and a
timid Sheep. The Sheep lived in fear of the Wolf, who prowled about her door.
(Press Enter to go on, or type rest. Interrupt with why or insist.)

>
 1. The Sheep ran to the Lion. "The Wolf gives me no peace," she said. "I must
    have a protector, and it must be you!"

>
 2. The Lion drove the Wolf off. "I ask nothing for it," he said. "You have my
    word."

> insist that the wolf run away
The Wolf has made no choice in what I've told.

> insist that the lion keep his word
Which of the Lion's choices should change? Type insist and its line number.
  2. drive the bully off

> insist the lion
Very well. It went like this instead.
 2. "Do you know to whom you are speaking?" said the Lion. And he turned his
    back.

> tell
In a wood at the edge of a farm there lived a fierce Wolf, a proud Lion and a
timid Sheep. The Sheep lived in fear of the Wolf, who prowled about her door.
(Press Enter to go on, or type rest. Interrupt with why or insist.)

> rest
 1. The Sheep ran to the Lion. "The Wolf gives me no peace," she said. "I must
    have a protector, and it must be you!"
 2. The Lion drove the Wolf off. "I ask nothing for it," he said. "You have my
    word."
 3. But then the Lion turned to the Sheep. "What I protect, I own," he said,
    and made her his servant.
 4. "I was better off before," said the Sheep to the Lion. "Let me go!"
 5. "You're far too useful," said the Lion. And he sent the Sheep back to
    work.
And so the Sheep was left in the Lion's service.

MORAL: Those who demand a protector lose their freedom.

> insist line 3
Very well. It went like this instead.
 3. The Lion was as good as his word, and asked for nothing.

> no
Very well. It went like this instead.
 3. But then the Lion turned to the Sheep. "What I protect, I own," he said,
    and made her his servant.

> rest
 4. "I was better off before," said the Sheep to the Lion. "Let me go!"
 5. "You're far too useful," said the Lion. And he sent the Sheep back to
    work.
And so the Sheep was left in the Lion's service.

MORAL: Those who demand a protector lose their freedom.

END
