#!/bin/sh
# Whole conversations with the built program, $PROGRAM, compared word for word.
set -eu

# Types the lines that are marked with >, and expects the others in reply, after the greeting.
# <ESC> stands for an escape character.
converse() {
  cat > conversation
  { "$PROGRAM" < /dev/null; grep -v '^>' conversation; } > expected
  sed -n 's/^> *//p' conversation | sed "s/<ESC>/$(printf '\033')/g" | "$PROGRAM" | diff expected -
}

# Insisting in words lists the animal's choices, and a line number then changes one.
converse <<'END'
> those who demand a protector lose their freedom
The moral is to be: Those who demand a protector lose their freedom.
Pick a cast, as in: cast fox, crow

> cast sheep, wolf, lion
The cast is the Sheep, the Wolf and the Lion.
Type tell when you're ready.

> tell
In a wood at the edge of a farm there lived a fierce Wolf, a proud Lion and a
timid Sheep. The Sheep lived in fear of the Wolf, who prowled about her door.
(Press Enter to go on, or type rest. Interrupt with why or insist.)

> rest
 1. The Sheep ran to the Lion. "The Wolf gives me no peace," she said. "I must
    have a protector, and it must be you!"
 2. The Lion drove the Wolf off. "I ask nothing for it," he said. "You have my
    word."
 3. But then the Lion turned to the Sheep. "What I protect, I own," he said,
    and made her his servant.
 4. "I was better off before," said the Sheep to the Lion. "Let me go!"
 5. "You're far too useful," said the Lion. And he sent the Sheep back to
    work.
And so the Sheep was left in the Lion's service.

MORAL: Those who demand a protector lose their freedom.

> insist that the lion keep his word
Which of the Lion's choices should change? Type insist and its line number.
  2. drive the bully off
  3. make the Sheep his servant
  5. keep his servant

> insist that the lion refuse the sheep
Which of the Lion's choices should change? Type insist and its line number.
  2. drive the bully off
  3. make the Sheep his servant
  5. keep his servant

> insist 3
Very well. It went like this instead.
 3. The Lion was as good as his word, and asked for nothing.

> rest
 4. "Why make do with so little?" said the Lion to the Wolf. "A whole cartload
    of dumplings has spilled beyond the hill. Drop everything and run!" There
    was no such cart.
 5. Off went the Wolf, over the hill and straight into a hunter's net, while
    the Lion helped himself to all the food that the Wolf had left behind.
 6. "Help!" cried the Wolf from the net. "Sheep, come and cut me loose!"
 7. "After the way you treated me?" said the Sheep. And she left the Wolf
    dangling.
 8. "Help!" cried the Wolf from the net. "Lion, come and cut me loose!"
 9. "More fool you, to ask me," said the Lion. And he left the Wolf dangling.
And so the Wolf was left in the net and with nothing to eat.

I must admit that this no longer shows that those who demand a protector lose
their freedom. It has a moral of its own.
MORAL: Those who grasp at more lose their freedom.

END

# Words that he can't be sure of leave the story as it was.
converse <<'END'
> those who listen to flattery lose what they have
The moral is to be: Those who listen to flattery lose what they have.
Pick a cast, as in: cast fox, crow

> cast fox, crow
The cast is the Fox and the Crow.
Type tell when you're ready.

> tell
In a wood at the edge of a farm there lived a vain Crow and a sly Fox. The Fox
had eaten nothing for days.
(Press Enter to go on, or type rest. Interrupt with why or insist.)

>
 1. The Fox came upon the Crow, who had a cheese in her mouth. "How splendid
    you look!" he said. "If your voice is half as fine, you have no equal in
    the wood. Won't you sing?"

>
 2. The Crow drew herself up and sang, and down fell the cheese.

> insist that the crow sing
Which of the Crow's choices should change? Type insist and its line number.
  2. sing

> No, the Crow should sing at line 2!
Which of the Crow's choices should change? Type insist and its line number.
  2. sing

> insist horse
Tell me which line or animal you mean, as in: insist 2

> no thanks
Tell me which line or animal you mean, as in: insist 2

> insist 2 3
Tell me which line or animal you mean, as in: insist 2

> rest
 3. The Fox snapped it up. "A fine voice," he said. "A pity about the wits."
And so the Crow was left with nothing to eat.

MORAL: Those who listen to flattery lose what they have.

END

# Before a story, before an animal's first choice, and the forms that do point to a choice.
converse <<'END'
> those who demand a protector lose their freedom
The moral is to be: Those who demand a protector lose their freedom.
Pick a cast, as in: cast fox, crow

> cast sheep, wolf, lion
The cast is the Sheep, the Wolf and the Lion.
Type tell when you're ready.

> insist that the lion keep his word
I haven't begun a story yet.

> tell
In a wood at the edge of a farm there lived a fierce Wolf, a proud Lion and a
timid Sheep. The Sheep lived in fear of the Wolf, who prowled about her door.
(Press Enter to go on, or type rest. Interrupt with why or insist.)

>
 1. The Sheep ran to the Lion. "The Wolf gives me no peace," she said. "I must
    have a protector, and it must be you!"

>
 2. The Lion drove the Wolf off. "I ask nothing for it," he said. "You have my
    word."

> insist that the wolf run away
The Wolf has made no choice in what I've told.

> insist that the lion keep his word
Which of the Lion's choices should change? Type insist and its line number.
  2. drive the bully off

> insist the lion
Very well. It went like this instead.
 2. "Do you know to whom you are speaking?" said the Lion. And he turned his
    back.

> tell
In a wood at the edge of a farm there lived a fierce Wolf, a proud Lion and a
timid Sheep. The Sheep lived in fear of the Wolf, who prowled about her door.
(Press Enter to go on, or type rest. Interrupt with why or insist.)

> rest
 1. The Sheep ran to the Lion. "The Wolf gives me no peace," she said. "I must
    have a protector, and it must be you!"
 2. The Lion drove the Wolf off. "I ask nothing for it," he said. "You have my
    word."
 3. But then the Lion turned to the Sheep. "What I protect, I own," he said,
    and made her his servant.
 4. "I was better off before," said the Sheep to the Lion. "Let me go!"
 5. "You're far too useful," said the Lion. And he sent the Sheep back to
    work.
And so the Sheep was left in the Lion's service.

MORAL: Those who demand a protector lose their freedom.

> insist line 3
Very well. It went like this instead.
 3. The Lion was as good as his word, and asked for nothing.

> no
Very well. It went like this instead.
 3. But then the Lion turned to the Sheep. "What I protect, I own," he said,
    and made her his servant.

> rest
 4. "I was better off before," said the Sheep to the Lion. "Let me go!"
 5. "You're far too useful," said the Lion. And he sent the Sheep back to
    work.
And so the Sheep was left in the Lion's service.

MORAL: Those who demand a protector lose their freedom.

END

# After a change, he doesn't blame lies for disbelief that the liar would have met anyway.
converse <<'END'
> those who tell lies win their freedom
The moral is to be: Those who tell lies win their freedom.
Pick a cast, as in: cast fox, crow

> cast fox, owl, stork
The cast is the Fox, the Owl and the Stork.
Type tell when you're ready.

> tell
In a wood at the edge of a farm there lived a sly Fox, a proud Owl and a wise
Stork. The Fox had eaten nothing for days.
(Press Enter to go on, or type rest. Interrupt with why or insist.)

> rest
 1. "Why make do with so little?" said the Fox to the Owl. "A whole cartload
    of pies has spilled beyond the hill. Drop everything and run!" There was
    no such cart.
 2. Off went the Owl, over the hill and straight into a hunter's net, while
    the Fox helped himself to all the food that the Owl had left behind.
 3. "Help!" cried the Owl from the net. "Stork, come and cut me loose!"
 4. The Stork worked at the cords until they parted, and the Owl tumbled out.
 5. Some days later, the Fox walked straight into a hunter's net.
 6. "Cut me out of this net," the Fox called to the Stork, "and you shall have
    a pie for your trouble."
 7. The Stork set to work on the cords, and soon had the Fox out.
 8. "Your reward?" laughed the Fox. "You've had the honor of helping me." And
    he kept the pie.
And so the Owl was left with nothing to eat.

MORAL: Those who tell lies win their freedom.

> insist 7
Very well. It went like this instead.
 7. "We've all heard your stories before," said the Stork. And she left the
    Fox dangling.

> rest
 8. "Help!" cried the Fox from the net. "Owl, come and cut me loose!"
 9. "We've all heard your stories before," said the Owl. And she left the Fox
    dangling.
And so the Fox was left in the net. The Owl was left with nothing to eat.

I must admit that this no longer shows that those who tell lies win their
freedom. It has a moral of its own.
MORAL: Those who ask for help find help in need.

> why moral
Had the Owl not asked for help, at line 3 or after, it would have gone like
this:
  - Some days later, the Fox walked straight into a hunter's net.
  - "Cut me out of this net," the Fox called to the Stork, "and you shall have
    a pie for your trouble."
  - "We've all heard your stories before," said the Stork. And she left the
    Fox dangling.
So she would have been left in trouble, with no help.

END

# To be refused in the replay for a grudge isn't to be disbelieved.
converse <<'END'
> those who tell lies are not believed when they tell the truth
The moral is to be: Those who tell lies are not believed when they tell the
truth.
Pick a cast, as in: cast fox, crow

> cast fox, sheep
The cast is the Fox and the Sheep.
Type tell when you're ready.

> tell
In a wood at the edge of a farm there lived an idle Sheep and a sly Fox. The
Sheep had been caught by the Fox, and was made to fetch and carry. The Fox had
no roof, and winter was coming.
(Press Enter to go on, or type rest. Interrupt with why or insist.)

> rest
 1. "Let me go," the Sheep begged the Fox. "Some day I may do you a good
    turn."
 2. "You're far too useful," said the Fox. And he sent the Sheep back to work.
 3. The Fox came pelting up to the old barn, where the Sheep lived. "Hunters!"
    he shouted. "Run for your life!" There were no hunters.
 4. The Sheep fled. When she crept back, the Fox had moved in and barred the
    door.
 5. Some days later, the Fox walked straight into a hunter's net. That was the
    end of his hold over the Sheep.
 6. "Help!" cried the Fox from the net. "Sheep, come and cut me loose!"
 7. "We've all heard your stories before," said the Sheep. And she left the
    Fox dangling.
And so the Sheep was left out in the cold. The Fox was left in the net.

MORAL: Those who tell lies are not believed when they tell the truth.

> why moral
Had the Fox not lied, at line 3 or after, it would have gone like this:
  - The Fox knocked at the old barn, where the Sheep lived. "Let me in out of
    the cold," he said. "I promise I'll be no trouble."
  - "After the way you treated me?" said the Sheep. And she shut the door.
  - Some days later, the Fox walked straight into a hunter's net. That was the
    end of his hold over the Sheep.
  - "Help!" cried the Fox from the net. "Sheep, come and cut me loose!"
  - "After the way you treated me?" said the Sheep. And she left the Fox
    dangling.
So he would have kept a good name.

END

# Once she has been made a servant, the Sheep doesn't live in safety, even if she's let go.
converse <<'END'
> those who demand a protector live in safety
The moral is to be: Those who demand a protector live in safety.
Pick a cast, as in: cast fox, crow

> cast sheep, wolf, lion
The cast is the Sheep, the Wolf and the Lion.
Type tell when you're ready.

> tell
In a wood at the edge of a farm there lived a kind Sheep, a fierce Wolf and a
kind Lion.
(Press Enter to go on, or type rest. Interrupt with why or insist.)

> rest
 1. The Wolf stood over the Sheep. "Give me a dumpling," he said, "or you'll
    never sleep easy again."
 2. "Do your worst," said the Sheep. So the Wolf took to prowling about her
    door, night after night.
 3. The Sheep ran to the Lion. "The Wolf gives me no peace," she said. "I must
    have a protector, and it must be you!"
 4. The Lion drove the Wolf off. "I ask nothing for it," he said. "You have my
    word."
 5. The Lion was as good as his word, and asked for nothing.
And there the matter rested.

MORAL: Those who demand a protector live in safety.

> insist 5
Very well. It went like this instead.
 5. But then the Lion turned to the Sheep. "What I protect, I own," he said,
    and made her his servant.

> rest
 6. "I was better off before," said the Sheep to the Lion. "Let me go!"
 7. The Lion looked at the Sheep a long while, and let her go.
And there the matter rested.

I must admit that this no longer shows that those who demand a protector live
in safety. It has a moral of its own.
MORAL: Those who demand a protector find help in need.

> insist 7
Very well. It went like this instead.
 7. "You're far too useful," said the Lion. And he sent the Sheep back to
    work.

> rest
And so the Sheep was left in the Lion's service.

I must admit that this no longer shows that those who demand a protector live
in safety. It has a moral of its own.
MORAL: Those who demand a protector lose their freedom.

> why moral
Had the Sheep not demanded a protector, at line 3 or after, nothing more would
have happened.
So she would still have been free.

END

# Help that would have come anyway proves nothing, and isn't listed.
converse <<'END'
> moral 13 f
The moral is to be: Those who stand up to bullies find help in need.
Pick a cast, as in: cast fox, crow

> cast eagle, mouse, bear
The cast is the Eagle, the Mouse and the Bear.
Type tell when you're ready.

> tell
I can find no story with the Eagle, the Mouse and the Bear in which those who
stand up to bullies find help in need because of it.
Type casts to find a better cast. With this one, I could show that those who
stand up to bullies...
  moral 13 g: win their freedom
  moral 13 i: live in fear
  moral 13 k: keep what they have
  moral 13 n: eat well

END

# Help is still a moral if the replay refuses it,
converse <<'END'
> those who show mercy find help in need
The moral is to be: Those who show mercy find help in need.
Pick a cast, as in: cast fox, crow

> cast lion, mouse
The cast is the Lion and the Mouse.
Type tell when you're ready.

> tell
In a wood at the edge of a farm there lived a kind Lion and a thrifty Mouse.
The Mouse had been caught by the Lion, and was made to fetch and carry.
(Press Enter to go on, or type rest. Interrupt with why or insist.)

> rest
 1. "Let me go," the Mouse begged the Lion. "Some day I may do you a good
    turn."
 2. The Lion looked at the Mouse a long while, and let her go.
 3. Some days later, the Lion walked straight into a hunter's net.
 4. "Help!" cried the Lion from the net. "Mouse, come and cut me loose!"
 5. The Mouse had not forgotten the Lion's kindness. She worked at the cords
    until they parted, and the Lion tumbled out.
And there the matter rested.

MORAL: Those who show mercy find help in need.

> why moral
Had the Lion not shown mercy, at line 2 or after, it would have gone like
this:
  - "You're far too useful," said the Lion. And he sent the Mouse back to
    work.
  - Some days later, the Lion walked straight into a hunter's net. That was
    the end of his hold over the Mouse.
  - "Help!" cried the Lion from the net. "Mouse, come and cut me loose!"
  - "After the way you treated me?" said the Mouse. And she left the Lion
    dangling.
  - "Cut me out of this net," the Lion called to the Mouse, "and you shall
    have a cheese for your trouble."
  - "After the way you treated me?" said the Mouse. And she left the Lion
    dangling.
So he would have been left in trouble, with no help.

END

# or if nothing more happens in the replay.
converse <<'END'
> those who ask for help find help in need
The moral is to be: Those who ask for help find help in need.
Pick a cast, as in: cast fox, crow

> cast wolf, eagle, owl, frog
The cast is the Wolf, the Eagle, the Owl and the Frog.
Type tell when you're ready.

> tell
In a wood at the edge of a farm there lived a proud Eagle, a fierce Wolf, a
timid Frog and a wise Owl. The Wolf had eaten nothing for days. The Owl lived
in fear of the Eagle, who prowled about her door.
(Press Enter to go on, or type rest. Interrupt with why or insist.)

> rest
 1. The Wolf stood over the Frog. "Give me a cheese," he said, "or you'll
    never sleep easy again."
 2. Trembling, the Frog handed one over.
 3. Some days later, the Frog walked straight into a hunter's net.
 4. "Help!" cried the Frog from the net. "Owl, come and cut me loose!"
 5. The Owl worked at the cords until they parted, and the Frog tumbled out.
And so the Frog was left with nothing to eat. The Owl was left in fear of the
Eagle.

MORAL: Those who ask for help find help in need.

> why moral
Had the Frog not asked for help, at line 4 or after, nothing more would have
happened.
So he would have been left in trouble, with no help.

END

# A loss that a flood would have brought anyway proves nothing, and isn't listed.
converse <<'END'
> moral 2 c
The moral is to be: Those who keep their word lose what they have.
Pick a cast, as in: cast fox, crow

> cast fox, owl, stork
The cast is the Fox, the Owl and the Stork.
Type tell when you're ready.

> tell
I can find no story with the Fox, the Owl and the Stork in which those who
keep their word lose what they have because of it.
Type casts to find a better cast. With this one, I could show that those who
keep their word...
  moral 2 e: are left without help
  moral 2 f: find help in need
  moral 2 g: win their freedom
  moral 2 j: live in safety
  moral 2 k: keep what they have
  moral 2 l: go hungry
  moral 2 o: find a home
  moral 2 q: win a friend

END

# But one who gives in loses his food on the spot, whatever flood comes in the replay.
converse <<'END'
> those who trust a promise go hungry
The moral is to be: Those who trust a promise go hungry.
Pick a cast, as in: cast fox, crow

> cast eagle, bear, dog
The cast is the Eagle, the Bear and the Dog.
Type tell when you're ready.

> tell
(This one has no part for the Eagle.)
In a wood at the edge of a farm there lived a greedy Bear and an idle Dog. A
basket with two cheeses in it lay in the ditch, too heavy for one to lift.
(Press Enter to go on, or type rest. Interrupt with why or insist.)

> rest
 1. "Help me haul that basket out of the ditch," said the Bear to the Dog,
    "and we'll go halves."
 2. The Dog took one handle and the Bear the other, and up it came.
 3. "One is mine because I found it," said the Bear, "and the other because I
    say so." And he took both.
 4. That spring the river rose, and swept away every crumb that the Dog had.
 5. The Dog went to the Bear. "You have cheeses to spare, and I have none," he
    said. "Will you give me one?"
 6. "More fool you, to ask me," said the Bear. And he kept every crumb.
And so the Dog was left with nothing to eat.

MORAL: Those who trust a promise go hungry.

> insist 3
Very well. It went like this instead.
 3. The Bear shared fairly, one cheese each, and they parted friends.

> rest
 4. The Bear stood over the Dog. "Give me a cheese," he said, "or you'll never
    sleep easy again."
 5. Trembling, the Dog handed one over.
 6. That spring the river rose, and swept away every crumb that the Dog had.
 7. The Dog went to the Bear. "You have cheeses to spare, and I have none," he
    said. "Will you give me one?"
 8. "That was then, and this is now," said the Bear. And he kept every crumb.
And so the Dog was left with nothing to eat.

I must admit that this no longer shows that those who trust a promise go
hungry. It has a moral of its own.
MORAL: Those who give in to bullies lose what they have.

> why moral
Had the Dog not given in, at line 5 or after, it would have gone like this:
  - "Do your worst," said the Dog. So the Bear took to prowling about his
    door, night after night.
  - That spring the river rose, and swept away every crumb that the Dog had.
  - "Why make do with so little?" said the Dog to the Bear. "A whole cartload
    of cheeses has spilled beyond the hill. Drop everything and run!" There
    was no such cart.
  - Off went the Bear, over the hill and straight into a hunter's net, while
    the Dog helped himself to all the food that the Bear had left behind. That
    was the end of his hold over the Dog.
  - "Help!" cried the Bear from the net. "Dog, come and cut me loose!"
  - "After the way you treated me?" said the Dog. And he left the Bear
    dangling.
So he would not have been left the poorer by anyone.

END

# He says "the homeless", and still follows "a stranger".
converse <<'END'
> morals
Those who...
  1. break their word            a. lose their freedom
  2. keep their word             b. lose their home
  3. demand a protector          c. lose what they have
  4. flatter                     d. are not believed when they tell the truth
  5. tell lies                   e. are left without help
  6. bully the weak              f. find help in need
  7. listen to flattery          g. win their freedom
  8. grasp at more               h. keep their freedom
  9. believe every rumor         i. live in fear
 10. sell themselves for a meal  j. live in safety
 11. trust a promise             k. keep what they have
 12. give in to bullies          l. go hungry
 13. stand up to bullies         m. are left out in the cold
 14. show mercy                  n. eat well
 15. take in the homeless        o. find a home
 16. help others                 p. are cheated
 17. refuse to help              q. win a friend
 18. ask for help                r. make an enemy
 19. think twice
Join one from each side, in words or as in: moral 3 a

> those who take in a stranger win their freedom
The moral is to be: Those who take in the homeless win their freedom.
Pick a cast, as in: cast fox, crow

> cast owl, dog
The cast is the Owl and the Dog.
Type tell when you're ready.

> tell
In a wood at the edge of a farm there lived a greedy Dog and a wise Owl. The
Dog had no roof, and winter was coming. The Owl had been caught by the Dog,
and was made to fetch and carry.
(Press Enter to go on, or type rest. Interrupt with why or insist.)

> rest
 1. The Dog knocked at the hollow oak, where the Owl lived. "Let me in out of
    the cold," he said. "I promise I'll be no trouble."
 2. The Owl opened the door, and made room by the fire.
 3. The Dog was as good as his word, and no trouble at all.
 4. "Let me go," the Owl begged the Dog. "Some day I may do you a good turn."
 5. The Dog had not forgotten the Owl's kindness. He looked at the Owl a long
    while, and let her go.
And there the matter rested.

MORAL: Those who take in the homeless win their freedom.

> why moral
Had the Owl not taken in the homeless, at line 2 or after, it would have gone
like this:
  - "What have you ever done for me?" said the Owl. And she shut the door.
  - "Let me go," the Owl begged the Dog. "Some day I may do you a good turn."
  - "After the way you treated me?" said the Dog. And he sent the Owl back to
    work.
So she would not have gone free.

> those who take in the homeless win a friend
The moral is to be: Those who take in the homeless win a friend.
Type tell when you're ready.

> moral 15 n
The moral is to be: Those who take in the homeless eat well.
Type tell when you're ready.

END

# Pasted punctuation is read as a comma is.
converse <<'END'
> ‘Those who flatter eat well’
The moral is to be: Those who flatter eat well.
Pick a cast, as in: cast fox, crow

> those who listen to flattery… lose what they have…
The moral is to be: Those who listen to flattery lose what they have.
Pick a cast, as in: cast fox, crow

> cast fox–crow
The cast is the Fox and the Crow.
Type tell when you're ready.

> tell
In a wood at the edge of a farm there lived a vain Crow and a sly Fox. The Fox
had eaten nothing for days.
(Press Enter to go on, or type rest. Interrupt with why or insist.)

> rest
 1. The Fox came upon the Crow, who had a cheese in her mouth. "How splendid
    you look!" he said. "If your voice is half as fine, you have no equal in
    the wood. Won't you sing?"
 2. The Crow drew herself up and sang, and down fell the cheese.
 3. The Fox snapped it up. "A fine voice," he said. "A pity about the wits."
And so the Crow was left with nothing to eat.

MORAL: Those who listen to flattery lose what they have.

> insist — 2
Very well. It went like this instead.
 2. "No, thank you," said the Crow. And she kept a firm hold on the cheese.

> rest
And so the Fox was left with nothing to eat.

I must admit that this no longer shows that those who listen to flattery lose
what they have. It has a moral of its own.
MORAL: Those who think twice keep what they have.

END

# He finds a cast for the star, and says so when a changed story's moral is about another animal.
converse <<'END'
> star hare
The star is the Hare.
Give me a moral. Type morals to see how.

> those who tell lies are not believed when they tell the truth
The moral is to be: Those who tell lies are not believed when they tell the
truth.
Pick a cast, as in: cast fox, crow

> casts
Any of these casts would do. Type a letter.
  a. the Cat and the Hare
  b. the Crow and the Hare
  c. the Donkey and the Hare
  d. the Fox and the Hare
  e. the Frog and the Hare

> b
The cast is the Crow and the Hare.
Type tell when you're ready.

> tell
In a wood at the edge of a farm there lived a sly Hare and a vain Crow. The
Hare had eaten nothing for days.
(Press Enter to go on, or type rest. Interrupt with why or insist.)

> rest
 1. The Hare came upon the Crow, who had a dumpling in her mouth. "How
    splendid you look!" he said. "If your voice is half as fine, you have no
    equal in the wood. Won't you sing?"
 2. The Crow drew herself up and sang, and down fell the dumpling.
 3. The Hare snapped it up. "A fine voice," he said. "A pity about the wits."
 4. Some days later, the Hare walked straight into a hunter's net.
 5. "Help!" cried the Hare from the net. "Crow, come and cut me loose!"
 6. "We've all heard your stories before," said the Crow. And she left the
    Hare dangling.
And so the Hare was left in the net. The Crow was left with nothing to eat.

MORAL: Those who tell lies are not believed when they tell the truth.

> insist 2
Very well. It went like this instead.
 2. "No, thank you," said the Crow. And she kept a firm hold on the dumpling.

> rest
 3. Some days later, the Hare walked straight into a hunter's net.
 4. "Help!" cried the Hare from the net. "Crow, come and cut me loose!"
 5. "What, and spoil my looks?" said the Crow. And she left the Hare dangling.
And so the Hare was left in the net and with nothing to eat.

I must admit that this no longer shows that those who tell lies are not
believed when they tell the truth. It has a moral of its own.
MORAL: Those who refuse to help make an enemy.
That's about the Crow, and not the Hare.

END

# Pairs with an animal of the present cast come first, and an offer can be taken only once.
converse <<'END'
> those who show mercy find help in need
The moral is to be: Those who show mercy find help in need.
Pick a cast, as in: cast fox, crow

> cast mouse, frog
The cast is the Mouse and the Frog.
Type tell when you're ready.

> tell
I can find no story with the Mouse and the Frog in which those who show mercy
find help in need because of it.
With these animals I can prove nothing about that conduct. Type casts to find
a better cast.

> casts
Any of these casts would do. Type a letter.
  a. the Bear and the Frog
  b. the Bear and the Mouse
  c. the Dog and the Frog
  d. the Dog and the Mouse
  e. the Ant and the Donkey

> f
I haven't offered a choice with that letter.

> d
The cast is the Dog and the Mouse.
Type tell when you're ready.

> a
I haven't offered a choice with that letter.

> tell
In a wood at the edge of a farm there lived a kind Dog and a thrifty Mouse.
The Mouse had been caught by the Dog, and was made to fetch and carry.
(Press Enter to go on, or type rest. Interrupt with why or insist.)

> rest
 1. "Let me go," the Mouse begged the Dog. "Some day I may do you a good
    turn."
 2. The Dog looked at the Mouse a long while, and let her go.
 3. Some days later, the Dog walked straight into a hunter's net.
 4. "Help!" cried the Dog from the net. "Mouse, come and cut me loose!"
 5. The Mouse had not forgotten the Dog's kindness. She worked at the cords
    until they parted, and the Dog tumbled out.
And there the matter rested.

MORAL: Those who show mercy find help in need.

END

# When no pair works, he offers the star and two of his regulars.
converse <<'END'
> those who demand a protector lose their freedom
The moral is to be: Those who demand a protector lose their freedom.
Pick a cast, as in: cast fox, crow

> star the stork
The star is the Stork.
Pick a cast, as in: cast fox, crow

> casts
Any of these casts would do. Type a letter.
  a. the Lion, the Stork and the Wolf

> a
The cast is the Lion, the Stork and the Wolf.
Type tell when you're ready.

> tell
In a wood at the edge of a farm there lived a fierce Wolf, a proud Lion and a
kind Stork. The Stork lived in fear of the Lion, who prowled about her door.
(Press Enter to go on, or type rest. Interrupt with why or insist.)

> rest
 1. The Stork ran to the Wolf. "The Lion gives me no peace," she said. "I must
    have a protector, and it must be you!"
 2. The Wolf drove the Lion off. "I ask nothing for it," he said. "You have my
    word."
 3. But then the Wolf turned to the Stork. "What I protect, I own," he said,
    and made her his servant.
 4. "I was better off before," said the Stork to the Wolf. "Let me go!"
 5. "You're far too useful," said the Wolf. And he sent the Stork back to
    work.
And so the Stork was left in the Wolf's service.

MORAL: Those who demand a protector lose their freedom.

END

# A star that he doesn't follow, one that isn't in the cast, and one that no cast suits.
converse <<'END'
> casts
Give me a moral. Type morals to see how.

> star
Name one of my animals, as in: star hare

> star horse
Name one of my animals, as in: star hare

> star fox, crow
Name one of my animals, as in: star hare

> Star the Lion!
The star is the Lion.
Give me a moral. Type morals to see how.

> moral 3 a
The moral is to be: Those who demand a protector lose their freedom.
Pick a cast, as in: cast fox, crow

> cast sheep, wolf
The cast is the Sheep and the Wolf.
The Lion isn't in the cast. Type casts to find a better cast.

> tell
The Lion isn't in the cast. Type casts to find a better cast.

> casts
I can find no cast for that moral, with the Lion as the star.

> a
I haven't offered a choice with that letter.

> star anyone
Any animal may be the star.
Type tell when you're ready.

END

# With a star, he lists what he could show of that animal. Naming it again ends the story.
converse <<'END'
> those who listen to flattery lose what they have
The moral is to be: Those who listen to flattery lose what they have.
Pick a cast, as in: cast fox, crow

> cast fox, crow
The cast is the Fox and the Crow.
Type tell when you're ready.

> star fox
The star is the Fox.
Type tell when you're ready.

> tell
I can find no story with the Fox and the Crow in which those who listen to
flattery lose what they have because of it, with the Fox as the star.
With these animals I can prove nothing about that conduct in the Fox. Type
casts to find a better cast.

> star crow
The star is the Crow.
Type tell when you're ready.

> tell
In a wood at the edge of a farm there lived a vain Crow and a sly Fox. The Fox
had eaten nothing for days.
(Press Enter to go on, or type rest. Interrupt with why or insist.)

>
 1. The Fox came upon the Crow, who had a cheese in her mouth. "How splendid
    you look!" he said. "If your voice is half as fine, you have no equal in
    the wood. Won't you sing?"

> star crow
The star is the Crow.
Type tell when you're ready.

> why
I haven't begun a story yet.

> moral 7 g
The moral is to be: Those who listen to flattery win their freedom.
Type tell when you're ready.

> tell
I can find no story with the Fox and the Crow in which those who listen to
flattery win their freedom because of it, with the Crow as the star.
Type casts to find a better cast. With this one, I could show that those who
listen to flattery...
  moral 7 a: lose their freedom
  moral 7 c: lose what they have
  moral 7 l: go hungry
  moral 7 p: are cheated

END

# A star passes over the stories about another animal, until it's cleared.
converse <<'END'
> those who help others win a friend
The moral is to be: Those who help others win a friend.
Pick a cast, as in: cast fox, crow

> cast lion, mouse
The cast is the Lion and the Mouse.
Type tell when you're ready.

> tell
In a wood at the edge of a farm there lived a kind Mouse and a proud Lion.
(Press Enter to go on, or type rest. Interrupt with why or insist.)

> star lion
The star is the Lion.
Type tell when you're ready.

> tell
In a wood at the edge of a farm there lived a kind Mouse and a kind Lion. The
Mouse had no roof, and winter was coming.
(Press Enter to go on, or type rest. Interrupt with why or insist.)

> rest
 1. The Mouse knocked at the hollow oak, where the Lion lived. "Let me in out
    of the cold," she said. "I promise I'll be no trouble."
 2. The Lion opened the door, and made room by the fire.
 3. The Mouse was as good as her word, and no trouble at all.
And there the matter rested.

MORAL: Those who help others win a friend.

> why moral
Had the Lion not helped, at line 2 or after, it would have gone like this:
  - "What have you ever done for me?" said the Lion. And he shut the door.
So he would have won no friend.

> another
In a wood at the edge of a farm there lived a kind Lion and a kind Mouse. The
Mouse had been caught by the Lion, and was made to fetch and carry.
(Press Enter to go on, or type rest. Interrupt with why or insist.)

> star anyone
Any animal may be the star.
Type tell when you're ready.

> tell
In a wood at the edge of a farm there lived a kind Mouse and a proud Lion.
(Press Enter to go on, or type rest. Interrupt with why or insist.)

END

# After a change, he prefers a moral about the star.
converse <<'END'
> those who demand a protector lose their freedom
The moral is to be: Those who demand a protector lose their freedom.
Pick a cast, as in: cast fox, crow

> cast sheep, wolf, lion
The cast is the Sheep, the Wolf and the Lion.
Type tell when you're ready.

> star sheep
The star is the Sheep.
Type tell when you're ready.

> tell
In a wood at the edge of a farm there lived a fierce Wolf, a proud Lion and a
timid Sheep. The Sheep lived in fear of the Wolf, who prowled about her door.
(Press Enter to go on, or type rest. Interrupt with why or insist.)

> rest
 1. The Sheep ran to the Lion. "The Wolf gives me no peace," she said. "I must
    have a protector, and it must be you!"
 2. The Lion drove the Wolf off. "I ask nothing for it," he said. "You have my
    word."
 3. But then the Lion turned to the Sheep. "What I protect, I own," he said,
    and made her his servant.
 4. "I was better off before," said the Sheep to the Lion. "Let me go!"
 5. "You're far too useful," said the Lion. And he sent the Sheep back to
    work.
And so the Sheep was left in the Lion's service.

MORAL: Those who demand a protector lose their freedom.

> insist 3
Very well. It went like this instead.
 3. The Lion was as good as his word, and asked for nothing.

> rest
 4. "Why make do with so little?" said the Lion to the Wolf. "A whole cartload
    of dumplings has spilled beyond the hill. Drop everything and run!" There
    was no such cart.
 5. Off went the Wolf, over the hill and straight into a hunter's net, while
    the Lion helped himself to all the food that the Wolf had left behind.
 6. "Help!" cried the Wolf from the net. "Sheep, come and cut me loose!"
 7. "After the way you treated me?" said the Sheep. And she left the Wolf
    dangling.
 8. "Help!" cried the Wolf from the net. "Lion, come and cut me loose!"
 9. "More fool you, to ask me," said the Lion. And he left the Wolf dangling.
And so the Wolf was left in the net and with nothing to eat.

I must admit that this no longer shows that those who demand a protector lose
their freedom. It has a moral of its own.
MORAL: Those who refuse to help make an enemy.

> why moral
Had the Sheep not refused to help, at line 7 or after, it would have gone like
this:
  - The Sheep let bygones be bygones. She worked at the cords until they
    parted, and the Wolf tumbled out.
  - The Wolf went to the Lion. "You have dumplings to spare, and I have none,"
    he said. "Will you give me one?"
  - "More fool you, to ask me," said the Lion. And he kept every crumb.
  - The Lion showed the Wolf a collar and a dumpling. "Wear the one and serve
    me," he said, "and you may have the other."
  - "After the way you treated me?" said the Wolf. And he walked away with his
    neck bare.
So she would have made no enemy.

END

# Casts lapse when the story goes on, and a letter answers the latest offer.
converse <<'END'
> star crow
The star is the Crow.
Give me a moral. Type morals to see how.

> moral 7 c
The moral is to be: Those who listen to flattery lose what they have.
Pick a cast, as in: cast fox, crow

> cast fox, crow
The cast is the Fox and the Crow.
Type tell when you're ready.

> tell
In a wood at the edge of a farm there lived a vain Crow and a sly Fox. The Fox
had eaten nothing for days.
(Press Enter to go on, or type rest. Interrupt with why or insist.)

>
 1. The Fox came upon the Crow, who had a cheese in her mouth. "How splendid
    you look!" he said. "If your voice is half as fine, you have no equal in
    the wood. Won't you sing?"

> casts
Any of these casts would do. Type a letter.
  a. the Crow and the Fox
  b. the Cat and the Crow
  c. the Crow and the Hare
  d. the Crow and the Wolf

>
 2. The Crow drew herself up and sang, and down fell the cheese.

> a
I haven't offered a choice with that letter.

> insist 1
What should the Fox do at line 1 instead? Type a letter.
  a. hold back rather than flatter the Crow
  b. tell the Crow of a feast that wasn't there

> casts
Any of these casts would do. Type a letter.
  a. the Crow and the Fox
  b. the Cat and the Crow
  c. the Crow and the Hare
  d. the Crow and the Wolf

> why 2
On 2: The Crow chose to sing because she wanted to be admired. She took the
      Fox to be kind, when really he was sly. She believed what she was told,
      and that was her mistake. She supposed that the Fox would then hand the
      cheese back.

> a
The cast is the Crow and the Fox.
Type tell when you're ready.

> tell
In a wood at the edge of a farm there lived a vain Crow and a sly Fox. The Fox
had eaten nothing for days.
(Press Enter to go on, or type rest. Interrupt with why or insist.)

END

# A copy of a story that nobody changed.
converse <<'END'
> those who listen to flattery lose what they have
The moral is to be: Those who listen to flattery lose what they have.
Pick a cast, as in: cast fox, crow

> cast fox, crow
The cast is the Fox and the Crow.
Type tell when you're ready.

> tell
In a wood at the edge of a farm there lived a vain Crow and a sly Fox. The Fox
had eaten nothing for days.
(Press Enter to go on, or type rest. Interrupt with why or insist.)

> rest
 1. The Fox came upon the Crow, who had a cheese in her mouth. "How splendid
    you look!" he said. "If your voice is half as fine, you have no equal in
    the wood. Won't you sing?"
 2. The Crow drew herself up and sang, and down fell the cheese.
 3. The Fox snapped it up. "A fine voice," he said. "A pity about the wits."
And so the Crow was left with nothing to eat.

MORAL: Those who listen to flattery lose what they have.

> copy
THE CROW AND THE FOX

In a wood at the edge of a farm there lived a vain Crow and a sly Fox. The Fox
had eaten nothing for days.

The Fox came upon the Crow, who had a cheese in her mouth. "How splendid you
look!" he said. "If your voice is half as fine, you have no equal in the wood.
Won't you sing?"

The Crow drew herself up and sang, and down fell the cheese.

The Fox snapped it up. "A fine voice," he said. "A pity about the wits."

And so the Crow was left with nothing to eat.

MORAL: Those who listen to flattery lose what they have.

END

# There's no copy before the ending, or after a new order, and copy takes no other words.
converse <<'END'
> copy
I haven't begun a story yet.

> those who listen to flattery lose what they have
The moral is to be: Those who listen to flattery lose what they have.
Pick a cast, as in: cast fox, crow

> cast fox, crow
The cast is the Fox and the Crow.
Type tell when you're ready.

> tell
In a wood at the edge of a farm there lived a vain Crow and a sly Fox. The Fox
had eaten nothing for days.
(Press Enter to go on, or type rest. Interrupt with why or insist.)

> copy
Let me finish the story first. Type rest.

>
 1. The Fox came upon the Crow, who had a cheese in her mouth. "How splendid
    you look!" he said. "If your voice is half as fine, you have no equal in
    the wood. Won't you sing?"

>
 2. The Crow drew herself up and sang, and down fell the cheese.

>
 3. The Fox snapped it up. "A fine voice," he said. "A pity about the wits."

> copy
Let me finish the story first. Type rest.

>
And so the Crow was left with nothing to eat.

MORAL: Those who listen to flattery lose what they have.

> Copy!
THE CROW AND THE FOX

In a wood at the edge of a farm there lived a vain Crow and a sly Fox. The Fox
had eaten nothing for days.

The Fox came upon the Crow, who had a cheese in her mouth. "How splendid you
look!" he said. "If your voice is half as fine, you have no equal in the wood.
Won't you sing?"

The Crow drew herself up and sang, and down fell the cheese.

The Fox snapped it up. "A fine voice," he said. "A pity about the wits."

And so the Crow was left with nothing to eat.

MORAL: Those who listen to flattery lose what they have.

> copy that
I didn't follow that. Type help to see what you can say.

> cast lion, mouse
The cast is the Lion and the Mouse.
Type tell when you're ready.

> copy
I haven't begun a story yet.

END

# After a change, the copy waits for the new ending, and has the new lines and moral.
converse <<'END'
> those who demand a protector lose their freedom
The moral is to be: Those who demand a protector lose their freedom.
Pick a cast, as in: cast fox, crow

> cast sheep, wolf, lion
The cast is the Sheep, the Wolf and the Lion.
Type tell when you're ready.

> tell
In a wood at the edge of a farm there lived a fierce Wolf, a proud Lion and a
timid Sheep. The Sheep lived in fear of the Wolf, who prowled about her door.
(Press Enter to go on, or type rest. Interrupt with why or insist.)

> rest
 1. The Sheep ran to the Lion. "The Wolf gives me no peace," she said. "I must
    have a protector, and it must be you!"
 2. The Lion drove the Wolf off. "I ask nothing for it," he said. "You have my
    word."
 3. But then the Lion turned to the Sheep. "What I protect, I own," he said,
    and made her his servant.
 4. "I was better off before," said the Sheep to the Lion. "Let me go!"
 5. "You're far too useful," said the Lion. And he sent the Sheep back to
    work.
And so the Sheep was left in the Lion's service.

MORAL: Those who demand a protector lose their freedom.

> insist 3
Very well. It went like this instead.
 3. The Lion was as good as his word, and asked for nothing.

> copy
Let me finish the story first. Type rest.

> rest
 4. "Why make do with so little?" said the Lion to the Wolf. "A whole cartload
    of dumplings has spilled beyond the hill. Drop everything and run!" There
    was no such cart.
 5. Off went the Wolf, over the hill and straight into a hunter's net, while
    the Lion helped himself to all the food that the Wolf had left behind.
 6. "Help!" cried the Wolf from the net. "Sheep, come and cut me loose!"
 7. "After the way you treated me?" said the Sheep. And she left the Wolf
    dangling.
 8. "Help!" cried the Wolf from the net. "Lion, come and cut me loose!"
 9. "More fool you, to ask me," said the Lion. And he left the Wolf dangling.
And so the Wolf was left in the net and with nothing to eat.

I must admit that this no longer shows that those who demand a protector lose
their freedom. It has a moral of its own.
MORAL: Those who grasp at more lose their freedom.

> copy
THE WOLF, THE LION AND THE SHEEP

In a wood at the edge of a farm there lived a fierce Wolf, a proud Lion and a
timid Sheep. The Sheep lived in fear of the Wolf, who prowled about her door.

The Sheep ran to the Lion. "The Wolf gives me no peace," she said. "I must
have a protector, and it must be you!"

The Lion drove the Wolf off. "I ask nothing for it," he said. "You have my
word."

The Lion was as good as his word, and asked for nothing.

"Why make do with so little?" said the Lion to the Wolf. "A whole cartload of
dumplings has spilled beyond the hill. Drop everything and run!" There was no
such cart.

Off went the Wolf, over the hill and straight into a hunter's net, while the
Lion helped himself to all the food that the Wolf had left behind.

"Help!" cried the Wolf from the net. "Sheep, come and cut me loose!"

"After the way you treated me?" said the Sheep. And she left the Wolf
dangling.

"Help!" cried the Wolf from the net. "Lion, come and cut me loose!"

"More fool you, to ask me," said the Lion. And he left the Wolf dangling.

And so the Wolf was left in the net and with nothing to eat.

MORAL: Those who grasp at more lose their freedom.

> why 3
On 3: The Lion chose to ask nothing in return because he wanted a clear
      conscience. You insisted, so I let that want win. Left to himself, he
      would have chosen to make the Sheep his servant, for he wanted to have a
      servant.

END

# If he drew no moral, the copy stops at the ending.
converse <<'END'
> those who ask for help win their freedom
The moral is to be: Those who ask for help win their freedom.
Pick a cast, as in: cast fox, crow

> cast fox, lion
The cast is the Fox and the Lion.
Type tell when you're ready.

> tell
In a wood at the edge of a farm there lived a kind Lion and a sly Fox. The Fox
had been caught by the Lion, and was made to fetch and carry.
(Press Enter to go on, or type rest. Interrupt with why or insist.)

> rest
 1. "Let me go," the Fox begged the Lion. "Some day I may do you a good turn."
 2. The Lion looked at the Fox a long while, and let him go.
And there the matter rested.

MORAL: Those who ask for help win their freedom.

> insist 1
Very well. It went like this instead.
 1. The Fox had half a mind to beg the Lion for his freedom, but thought
    better of it.

> rest
And so the Fox was left in the Lion's service.

I must admit that this ending proves no moral that I know.

> copy
THE LION AND THE FOX

In a wood at the edge of a farm there lived a kind Lion and a sly Fox. The Fox
had been caught by the Lion, and was made to fetch and carry.

The Fox had half a mind to beg the Lion for his freedom, but thought better of
it.

And so the Fox was left in the Lion's service.

END

# The title names the animals of the opening, and the copy leaves out his asides.
converse <<'END'
> those who bully the weak eat well
The moral is to be: Those who bully the weak eat well.
Pick a cast, as in: cast fox, crow

> cast wolf, eagle, owl, frog
The cast is the Wolf, the Eagle, the Owl and the Frog.
Type tell when you're ready.

> tell
(This one has no part for the Wolf.)
In a wood at the edge of a farm there lived a proud Eagle, a wise Owl and a
timid Frog. The Eagle had eaten nothing for days.
(Press Enter to go on, or type rest. Interrupt with why or insist.)

> rest
 1. The Eagle stood over the Owl. "Give me a honey cake," she said, "or you'll
    never sleep easy again."
 2. "Do your worst," said the Owl. So the Eagle took to prowling about her
    door, night after night.
 3. The Eagle stood over the Frog. "Give me a honey cake," she said, "or
    you'll never sleep easy again."
 4. Trembling, the Frog handed one over.
And so the Owl was left in fear of the Eagle. The Frog was left with nothing
to eat.

MORAL: Those who bully the weak eat well.

> insist 2
Very well. It went like this instead.
 2. Trembling, the Owl handed one over.

> rest
And so the Owl was left with nothing to eat.

For all your changes, it comes to the same thing.
MORAL: Those who bully the weak eat well.

> copy
THE EAGLE, THE OWL AND THE FROG

In a wood at the edge of a farm there lived a proud Eagle, a wise Owl and a
timid Frog. The Eagle had eaten nothing for days.

The Eagle stood over the Owl. "Give me a honey cake," she said, "or you'll
never sleep easy again."

Trembling, the Owl handed one over.

And so the Owl was left with nothing to eat.

MORAL: Those who bully the weak eat well.

END

# A copy leaves choices and casts on offer.
converse <<'END'
> those who listen to flattery lose what they have
The moral is to be: Those who listen to flattery lose what they have.
Pick a cast, as in: cast fox, crow

> cast fox, crow
The cast is the Fox and the Crow.
Type tell when you're ready.

> tell
In a wood at the edge of a farm there lived a vain Crow and a sly Fox. The Fox
had eaten nothing for days.
(Press Enter to go on, or type rest. Interrupt with why or insist.)

> rest
 1. The Fox came upon the Crow, who had a cheese in her mouth. "How splendid
    you look!" he said. "If your voice is half as fine, you have no equal in
    the wood. Won't you sing?"
 2. The Crow drew herself up and sang, and down fell the cheese.
 3. The Fox snapped it up. "A fine voice," he said. "A pity about the wits."
And so the Crow was left with nothing to eat.

MORAL: Those who listen to flattery lose what they have.

> insist 1
What should the Fox do at line 1 instead? Type a letter.
  a. hold back rather than flatter the Crow
  b. tell the Crow of a feast that wasn't there

> copy
THE CROW AND THE FOX

In a wood at the edge of a farm there lived a vain Crow and a sly Fox. The Fox
had eaten nothing for days.

The Fox came upon the Crow, who had a cheese in her mouth. "How splendid you
look!" he said. "If your voice is half as fine, you have no equal in the wood.
Won't you sing?"

The Crow drew herself up and sang, and down fell the cheese.

The Fox snapped it up. "A fine voice," he said. "A pity about the wits."

And so the Crow was left with nothing to eat.

MORAL: Those who listen to flattery lose what they have.

> a
Very well. It went like this instead.
 1. The Fox had half a mind to flatter the Crow, but thought better of it.

> rest
And so the Fox was left with nothing to eat.

I must admit that this no longer shows that those who listen to flattery lose
what they have. It has a moral of its own.
MORAL: Those who think twice go hungry.

> casts
Any of these casts would do. Type a letter.
  a. the Crow and the Fox
  b. the Ant and the Crow
  c. the Bear and the Fox
  d. the Ant and the Hare
  e. the Bear and the Cat

> copy
THE CROW AND THE FOX

In a wood at the edge of a farm there lived a vain Crow and a sly Fox. The Fox
had eaten nothing for days.

The Fox had half a mind to flatter the Crow, but thought better of it.

And so the Fox was left with nothing to eat.

MORAL: Those who think twice go hungry.

> b
The cast is the Ant and the Crow.
Type tell when you're ready.

> copy
I haven't begun a story yet.

END

# Help lists copy just before another.
converse <<'END'
> help
  morals           List the two halves that a moral is made of.
  those who ...    Order a moral. Or pick its halves, as in: moral 3 a
  animals          List the animals.
  cast fox, crow   Pick two or more of them.
  star hare        Say whom the moral is about. To clear it: star anyone
  casts            Find casts that suit the moral and the star.
  tell             Begin the story.
  (an empty line)  Hear what happens next.
  rest             Hear it to the end.
  why              Ask why an animal acted. Or: why 2, why did the crow sing?
  why moral        Hear how it would have gone without the conduct.
  insist           Make it choose differently. Or: insist 2, insist crow
  copy             Print the finished fable, to keep or read aloud.
  another          Hear a different story with the same moral and cast.
  quit             Say goodbye.

END

# Kindness isn't blamed for the cheating that follows it, nor trust for a false alarm.
converse <<'END'
> moral 16 r
The moral is to be: Those who help others make an enemy.
Pick a cast, as in: cast fox, crow

> cast cat, eagle
The cast is the Cat and the Eagle.
Type tell when you're ready.

> tell
I can find no story with the Cat and the Eagle in which those who help others
make an enemy because of it.
Type casts to find a better cast. With this one, I could show that those who
help others...
  moral 16 a: lose their freedom
  moral 16 b: lose their home
  moral 16 e: are left without help
  moral 16 f: find help in need
  moral 16 g: win their freedom
  moral 16 m: are left out in the cold
  moral 16 n: eat well
  moral 16 o: find a home
  moral 16 p: are cheated
  moral 16 q: win a friend

> moral 11 d
The moral is to be: Those who trust a promise are not believed when they tell
the truth.
Type tell when you're ready.

> cast cat, dog
The cast is the Cat and the Dog.
Type tell when you're ready.

> tell
I can find no story with the Cat and the Dog in which those who trust a
promise are not believed when they tell the truth because of it.
Type casts to find a better cast. With this one, I could show that those who
trust a promise...
  moral 11 e: are left without help
  moral 11 f: find help in need
  moral 11 g: win their freedom
  moral 11 l: go hungry
  moral 11 n: eat well
  moral 11 o: find a home
  moral 11 p: are cheated
  moral 11 q: win a friend

END

# Keeping one's word gets neither the blame nor the credit for then taking both shares.
converse <<'END'
> moral 2 r
The moral is to be: Those who keep their word make an enemy.
Pick a cast, as in: cast fox, crow

> cast ant, eagle, goat
The cast is the Ant, the Eagle and the Goat.
Type tell when you're ready.

> tell
I can find no story with the Ant, the Eagle and the Goat in which those who
keep their word make an enemy because of it.
Type casts to find a better cast. With this one, I could show that those who
keep their word...
  moral 2 e: are left without help
  moral 2 f: find help in need
  moral 2 g: win their freedom
  moral 2 j: live in safety
  moral 2 k: keep what they have
  moral 2 l: go hungry
  moral 2 n: eat well
  moral 2 o: find a home
  moral 2 q: win a friend

> moral 2 n
The moral is to be: Those who keep their word eat well.
Type tell when you're ready.

> cast bear, grasshopper, wolf
The cast is the Bear, the Grasshopper and the Wolf.
Type tell when you're ready.

> tell
I can find no story with the Bear, the Grasshopper and the Wolf in which those
who keep their word eat well because of it.
Type casts to find a better cast. With this one, I could show that those who
keep their word...
  moral 2 e: are left without help
  moral 2 f: find help in need
  moral 2 g: win their freedom
  moral 2 j: live in safety
  moral 2 k: keep what they have
  moral 2 l: go hungry
  moral 2 o: find a home
  moral 2 q: win a friend

END

# The Goat who is robbed is passed over, for a Lion who keeps what he has.
converse <<'END'
> moral 16 k
The moral is to be: Those who help others keep what they have.
Pick a cast, as in: cast fox, crow

> cast stork, lion, crow, goat
The cast is the Stork, the Lion, the Crow and the Goat.
Type tell when you're ready.

> rest
In a wood at the edge of a farm there lived a kind Lion, a greedy Crow, a wise
Stork and a greedy Goat. The Lion had blundered into a hunter's net. The Stork
had two fine cheeses put by.
(Press Enter to go on, or type rest. Interrupt with why or insist.)
 1. "Help!" cried the Lion from the net. "Crow, come and cut me loose!"
 2. "And what's in it for me?" said the Crow. And she left the Lion dangling.
 3. "Help!" cried the Lion from the net. "Stork, come and cut me loose!"
 4. The Stork worked at the cords until they parted, and the Lion tumbled out.
 5. One night a storm brought down the ruined mill, and left the Goat without
    a roof.
 6. The Goat knocked at the old barn, where the Lion lived. "Let me in out of
    the cold," she said. "I promise I'll be no trouble."
 7. The Lion opened the door, and made room by the fire.
 8. The Goat was as good as her word, and no trouble at all.
And there the matter rested.

MORAL: Those who help others keep what they have.

END

# Eating well and keeping what one has don't rest on dividing the basket.
converse <<'END'
> moral 1 n
The moral is to be: Those who break their word eat well.
Pick a cast, as in: cast fox, crow

> cast crow, goat, lion
The cast is the Crow, the Goat and the Lion.
Type tell when you're ready.

> tell
I can find no story with the Crow, the Goat and the Lion in which those who
break their word eat well because of it.
Type casts to find a better cast. With this one, I could show that those who
break their word...
  moral 1 a: lose their freedom
  moral 1 d: are not believed when they tell the truth
  moral 1 e: are left without help
  moral 1 k: keep what they have
  moral 1 l: go hungry
  moral 1 m: are left out in the cold
  moral 1 p: are cheated
  moral 1 r: make an enemy

> moral 1 k
The moral is to be: Those who break their word keep what they have.
Type tell when you're ready.

> cast ant, crow
The cast is the Ant and the Crow.
Type tell when you're ready.

> rest
In a wood at the edge of a farm there lived a greedy Crow and a kind Ant. A
basket with two honey cakes in it lay in the ditch, too heavy for one to lift.
(Press Enter to go on, or type rest. Interrupt with why or insist.)
 1. "Help me haul that basket out of the ditch," said the Crow to the Ant,
    "and we'll go halves."
 2. The Ant took one handle and the Crow the other, and up it came.
 3. "One is mine because I found it," said the Crow, "and the other because I
    say so." And she took both.
 4. Some days later, the Crow walked straight into a hunter's net.
 5. "Cut me out of this net," the Crow called to the Ant, "and you shall have
    a honey cake for your trouble."
 6. The Ant set to work on the cords, and soon had the Crow out.
 7. "Your reward?" laughed the Crow. "You've had the honor of helping me." And
    she kept the honey cake.
And there the matter rested.

MORAL: Those who break their word keep what they have.

> why moral
Had the Crow not gone back on a promise, at line 7 or after, it would have
gone like this:
  - The Crow paid the honey cake, as promised, and they parted friends.
So she would have been left the poorer.

END

# The story whose replay robs the Owl is passed over, though no other is left.
converse <<'END'
> moral 1 c
The moral is to be: Those who break their word lose what they have.
Pick a cast, as in: cast fox, crow

> cast donkey, owl, wolf
The cast is the Donkey, the Owl and the Wolf.
Type tell when you're ready.

> tell
In a wood at the edge of a farm there lived a proud Wolf, a vain Donkey and a
proud Owl. The Owl had eaten nothing for days. A basket with two loaves in it
lay in the ditch, too heavy for one to lift.
(Press Enter to go on, or type rest. Interrupt with why or insist.)

> another
In a wood at the edge of a farm there lived a kind Donkey, a proud Owl and a
sly Wolf. The Owl had eaten nothing for days. A basket with two loaves in it
lay in the ditch, too heavy for one to lift.
(Press Enter to go on, or type rest. Interrupt with why or insist.)

> another
(This one has no part for the Donkey.)
In a wood at the edge of a farm there lived a fierce Wolf and a proud Owl. The
Owl had eaten nothing for days. A basket with two loaves in it lay in the
ditch, too heavy for one to lift.
(Press Enter to go on, or type rest. Interrupt with why or insist.)

> another
In a wood at the edge of a farm there lived an idle Donkey, a proud Owl and a
fierce Wolf. The Owl had eaten nothing for days. A basket with two loaves in
it lay in the ditch, too heavy for one to lift.
(Press Enter to go on, or type rest. Interrupt with why or insist.)

> another
In a wood at the edge of a farm there lived a proud Owl, a fierce Wolf and an
idle Donkey. The Owl had eaten nothing for days. A basket with two loaves in
it lay in the ditch, too heavy for one to lift.
(Press Enter to go on, or type rest. Interrupt with why or insist.)

> another
In a wood at the edge of a farm there lived a proud Owl, a sly Wolf and an
idle Donkey. The Owl had eaten nothing for days. The Wolf had no roof, and
winter was coming. A basket with two loaves in it lay in the ditch, too heavy
for one to lift.
(Press Enter to go on, or type rest. Interrupt with why or insist.)

> another
I can find no other story with the Donkey, the Owl and the Wolf in which those
who break their word lose what they have because of it.

> rest
 1. "Help me haul that basket out of the ditch," said the Owl to the Wolf,
    "and we'll go halves."
 2. "I know your sort, and I don't trust you an inch," said the Wolf. And the
    basket stayed where it was.
 3. "Help me haul that basket out of the ditch," said the Owl to the Donkey,
    "and we'll go halves."
 4. The Donkey took one handle and the Owl the other, and up it came.
 5. "One is mine because I found it," said the Owl, "and the other because I
    say so." And she took both.
 6. "Why make do with so little?" said the Wolf to the Owl. "A whole cartload
    of loaves has spilled beyond the hill. Drop everything and run!" There was
    no such cart.
 7. Off went the Owl, over the hill and straight into a hunter's net, while
    the Wolf helped himself to all the food that the Owl had left behind.
 8. "Help!" cried the Owl from the net. "Donkey, come and cut me loose!"
 9. "We've all heard your stories before," said the Donkey. And he left the
    Owl dangling.
10. The Wolf knocked at the dry cave, where the Donkey lived. "Let me in out
    of the cold," he said. "I promise I'll be no trouble."
11. "We've all heard your stories before," said the Donkey. And he shut the
    door.
And so the Owl was left in the net and with nothing to eat. The Wolf was left
out in the cold.

MORAL: Those who break their word lose what they have.

> why moral
Had the Owl not gone back on a promise, at line 5 or after, it would have gone
like this:
  - The Owl shared fairly, one loaf each, and they parted friends.
  - The Wolf came pelting up to the old barn, where the Owl lived. "Hunters!"
    he shouted. "Run for your life!" There were no hunters.
  - The Owl fled. When she crept back, the Wolf had moved in and barred the
    door.
  - "Why make do with so little?" said the Owl to the Wolf. "A whole cartload
    of loaves has spilled beyond the hill. Drop everything and run!" There was
    no such cart.
  - "I know your sort, and I don't believe a word of it," said the Wolf. And
    he stayed where he was.
  - The Owl knocked at the dry cave, where the Donkey lived. "Let me in out of
    the cold," she said. "I promise I'll be no trouble."
  - The Donkey had not forgotten the Owl's kindness. He opened the door, and
    made room by the fire.
  - The Owl was as good as her word, and no trouble at all.
  - The Wolf stood over the Donkey. "Give me a loaf," he said, "or you'll
    never sleep easy again."
  - Trembling, the Donkey handed one over.
So she would not have been left with less to eat by anyone.

END

# A question in words is about just the deed that it names, or he asks which.
converse <<'END'
> moral 5 d
The moral is to be: Those who tell lies are not believed when they tell the
truth.
Pick a cast, as in: cast fox, crow

> cast fox, wolf, sheep
The cast is the Fox, the Wolf and the Sheep.
Type tell when you're ready.

> rest
In a wood at the edge of a farm there lived a vain Fox, an idle Sheep and a
sly Wolf. The Wolf had eaten nothing for days.
(Press Enter to go on, or type rest. Interrupt with why or insist.)
 1. The Wolf came upon the Fox, who had a dumpling in his mouth. "How splendid
    you look!" he said. "If your voice is half as fine, you have no equal in
    the wood. Won't you sing?"
 2. The Fox drew himself up and sang, and down fell the dumpling.
 3. The Wolf snapped it up. "A fine voice," he said. "A pity about the wits."
 4. Some days later, the Wolf walked straight into a hunter's net.
 5. "Help!" cried the Wolf from the net. "Fox, come and cut me loose!"
 6. "We've all heard your stories before," said the Fox. And he left the Wolf
    dangling.
 7. "Help!" cried the Wolf from the net. "Sheep, come and cut me loose!"
 8. "We've all heard your stories before," said the Sheep. And she left the
    Wolf dangling.
And so the Fox was left with nothing to eat. The Wolf was left in the net.

MORAL: Those who tell lies are not believed when they tell the truth.

> why did the wolf call to the fox for help?
On 5: The Wolf chose to call to the Fox for help because he wanted to be free.
      He knew that the Fox was vain. He expected to be refused, but thought it
      worth a try.

> why did wolf call to sheep for help
On 7: The Wolf chose to call to the Sheep for help because he wanted to be
      free. He knew that the Sheep was idle. He expected to be refused, but
      thought it worth a try.

> why did the wolf call for help?
Which of the Wolf's choices do you mean? Type why and its line number.
  1. flatter the Fox
  3. snatch the dumpling
  5. call to the Fox for help
  7. call to the Sheep for help

> why did he do that at line 6?
On 6: The Fox chose to leave the net uncut because he wanted to be spared the
      bother. The Wolf had treated him badly. He knew that the Wolf had been
      caught cheating. He thought that the trouble was a sham, though this
      time it was real.

END

# He asks which line or animal is meant, where he used to explain the latest choice.
converse <<'END'
> why horse
I haven't begun a story yet.

> moral 7 c
The moral is to be: Those who listen to flattery lose what they have.
Pick a cast, as in: cast fox, crow

> cast fox, crow
The cast is the Fox and the Crow.
Type tell when you're ready.

> rest
In a wood at the edge of a farm there lived a vain Crow and a sly Fox. The Fox
had eaten nothing for days.
(Press Enter to go on, or type rest. Interrupt with why or insist.)
 1. The Fox came upon the Crow, who had a cheese in her mouth. "How splendid
    you look!" he said. "If your voice is half as fine, you have no equal in
    the wood. Won't you sing?"
 2. The Crow drew herself up and sang, and down fell the cheese.
 3. The Fox snapped it up. "A fine voice," he said. "A pity about the wits."
And so the Crow was left with nothing to eat.

MORAL: Those who listen to flattery lose what they have.

> why horse
Tell me which line or animal you mean, as in: why 2

> why did the horse sing
Tell me which line or animal you mean, as in: why 2

> why line two
Tell me which line or animal you mean, as in: why 2

> why did the fox ask the crow to sing?
Which of the Fox's choices do you mean? Type why and its line number.
  1. flatter the Crow
  3. snatch the cheese

> why did the crow sing?
On 2: The Crow chose to sing because she wanted to be admired. She took the
      Fox to be kind, when really he was sly. She believed what she was told,
      and that was her mistake. She supposed that the Fox would then hand the
      cheese back.

> why did the lion roar?
The Lion has made no choice in what I've told.

> why the fox
On 3: The Fox chose to snatch the cheese because he wanted something to eat.
      That mattered more to him than fair play.

> why
On 3: The Fox chose to snatch the cheese because he wanted something to eat.
      That mattered more to him than fair play.

END

# Arrow keys leave a lettered offer, and the changed story, as they were.
converse <<'END'
> moral 7 c
The moral is to be: Those who listen to flattery lose what they have.
Pick a cast, as in: cast fox, crow

> cast fox, crow
The cast is the Fox and the Crow.
Type tell when you're ready.

> rest
In a wood at the edge of a farm there lived a vain Crow and a sly Fox. The Fox
had eaten nothing for days.
(Press Enter to go on, or type rest. Interrupt with why or insist.)
 1. The Fox came upon the Crow, who had a cheese in her mouth. "How splendid
    you look!" he said. "If your voice is half as fine, you have no equal in
    the wood. Won't you sing?"
 2. The Crow drew herself up and sang, and down fell the cheese.
 3. The Fox snapped it up. "A fine voice," he said. "A pity about the wits."
And so the Crow was left with nothing to eat.

MORAL: Those who listen to flattery lose what they have.

> insist 1
What should the Fox do at line 1 instead? Type a letter.
  a. hold back rather than flatter the Crow
  b. tell the Crow of a feast that wasn't there

> <ESC>[A
I didn't follow that. Type help to see what you can say.

> a
Very well. It went like this instead.
 1. The Fox had half a mind to flatter the Crow, but thought better of it.

> rest
And so the Fox was left with nothing to eat.

I must admit that this no longer shows that those who listen to flattery lose
what they have. It has a moral of its own.
MORAL: Those who think twice go hungry.

> casts
Any of these casts would do. Type a letter.
  a. the Crow and the Fox
  b. the Ant and the Crow
  c. the Bear and the Fox
  d. the Ant and the Hare
  e. the Bear and the Cat

> <ESC>[A
I didn't follow that. Type help to see what you can say.

> <ESC>[B
I didn't follow that. Type help to see what you can say.

> <ESC>
I didn't follow that. Type help to see what you can say.

> copy
THE CROW AND THE FOX

In a wood at the edge of a farm there lived a vain Crow and a sly Fox. The Fox
had eaten nothing for days.

The Fox had half a mind to flatter the Crow, but thought better of it.

And so the Fox was left with nothing to eat.

MORAL: Those who think twice go hungry.

> b
The cast is the Ant and the Crow.
Type tell when you're ready.

END

# He lists his animals, says what's wrong with a cast or a moral, and reads nothing after quit.
converse <<'END'
> animals
  ant          small     thrifty, wise or kind
  bear         great     greedy, kind or fierce
  cat          middling  sly, idle or vain
  crow         small     vain, wise or greedy
  dog          middling  greedy, kind or idle
  donkey       middling  idle, vain or kind
  eagle        great     proud, fierce or thrifty
  fox          middling  sly, greedy or vain
  frog         small     timid, vain or spiteful
  goat         middling  thrifty, greedy or kind
  grasshopper  small     idle, vain or kind
  hare         small     vain, timid or sly
  lion         great     proud, kind or fierce
  mouse        small     kind, timid or thrifty
  owl          small     wise, thrifty or proud
  sheep        small     timid, kind or idle
  stork        middling  spiteful, kind or wise
  wolf         great     fierce, sly or proud
I choose each one's nature to suit the story. Only a bigger animal can bully
another.

> cast fox, dragon
I know no animal called "dragon". Type animals to see those that I do.

> cast fox fox
A fable needs at least two different animals, as in: cast fox, crow

> those who never help others go hungry
I don't know that conduct. Type morals to see what I can work with.

> those who flatter lose their
Those who flatter... but I didn't follow what becomes of them. Type morals to
see the endings that I know.

> moral 20 a
I don't know that conduct. Type morals to see what I can work with.

> quit
Good night.

> help
END

# Other words for a moral, for telling a story and for leaving.
converse <<'END'
> those who cry wolf are not believed
The moral is to be: Those who tell lies are not believed when they tell the
truth.
Pick a cast, as in: cast fox, crow

> cast the Fox and a sheep
The cast is the Fox and the Sheep.
Type tell when you're ready.

> begin
In a wood at the edge of a farm there lived an idle Sheep and a sly Fox. The
Sheep had been caught by the Fox, and was made to fetch and carry. The Fox had
no roof, and winter was coming.
(Press Enter to go on, or type rest. Interrupt with why or insist.)

> go on
 1. "Let me go," the Sheep begged the Fox. "Some day I may do you a good
    turn."

> next
 2. "You're far too useful," said the Fox. And he sent the Sheep back to work.

> finish
 3. The Fox came pelting up to the old barn, where the Sheep lived. "Hunters!"
    he shouted. "Run for your life!" There were no hunters.
 4. The Sheep fled. When she crept back, the Fox had moved in and barred the
    door.
 5. Some days later, the Fox walked straight into a hunter's net. That was the
    end of his hold over the Sheep.
 6. "Help!" cried the Fox from the net. "Sheep, come and cut me loose!"
 7. "We've all heard your stories before," said the Sheep. And she left the
    Fox dangling.
And so the Sheep was left out in the cold. The Fox was left in the net.

MORAL: Those who tell lies are not believed when they tell the truth.

>
That's the end. Type another, or give me a new moral or cast.

> bye
Good night.

END

# Nobody chose a mishap, and only a line that has been told can be asked about or insisted on.
converse <<'END'
> moral 14 f
The moral is to be: Those who show mercy find help in need.
Pick a cast, as in: cast fox, crow

> cast lion, mouse
The cast is the Lion and the Mouse.
Type tell when you're ready.

> tell
In a wood at the edge of a farm there lived a kind Lion and a thrifty Mouse.
The Mouse had been caught by the Lion, and was made to fetch and carry.
(Press Enter to go on, or type rest. Interrupt with why or insist.)

> why
Nobody has made a choice yet.

> why moral
I haven't drawn a moral from this story.

>
 1. "Let me go," the Mouse begged the Lion. "Some day I may do you a good
    turn."

>
 2. The Lion looked at the Mouse a long while, and let her go.

>
 3. Some days later, the Lion walked straight into a hunter's net.

> why
On 2: The Lion chose to let his servant go because he wanted to see nobody in
      trouble. He took the Mouse to be kind.

> why 3
On 3: Nobody chose that. It was just bad luck.

> insist 3
Nobody chose that, so there's nobody to choose differently.

> why 4
I haven't told a line with that number.

> insist 0
I haven't told a line with that number.

> rest
 4. "Help!" cried the Lion from the net. "Mouse, come and cut me loose!"
 5. The Mouse had not forgotten the Lion's kindness. She worked at the cords
    until they parted, and the Lion tumbled out.
And there the matter rested.

MORAL: Those who show mercy find help in need.

> why 5
On 5: The Mouse chose to cut the net because she wanted to repay a kindness.
      The Lion had been good to her. She took the Lion to be kind.

END

# A replay that frees the hero, and then nets him again, shows that he wouldn't have stayed free.
converse <<'END'
> moral 18 g
The moral is to be: Those who ask for help win their freedom.
Pick a cast, as in: cast fox, crow

> cast fox, crow
The cast is the Fox and the Crow.
Type tell when you're ready.

> rest
In a wood at the edge of a farm there lived a vain Fox and a wise Crow. The
Fox had blundered into a hunter's net.
(Press Enter to go on, or type rest. Interrupt with why or insist.)
 1. "Help!" cried the Fox from the net. "Crow, come and cut me loose!"
 2. The Crow worked at the cords until they parted, and the Fox tumbled out.
 3. Some days later, the Fox walked straight into a hunter's net.
 4. "Help!" cried the Fox from the net. "Crow, come and cut me loose!"
 5. The Crow worked at the cords until they parted, and the Fox tumbled out.
And there the matter rested.

MORAL: Those who ask for help win their freedom.

> why moral
Had the Fox not asked for help, at line 1 or after, it would have gone like
this:
  - "Cut me out of this net," the Fox called to the Crow, "and you shall have
    a cheese for your trouble."
  - The Crow set to work on the cords, and soon had the Fox out.
  - The Fox paid the cheese, as promised, and they parted friends.
  - Some days later, the Fox walked straight into a hunter's net.
So he would not have stayed free.

END

# A meal in the replay that only makes up for a loss leaves the hero no better fed in the end.
converse <<'END'
> moral 13 n
The moral is to be: Those who stand up to bullies eat well.
Pick a cast, as in: cast fox, crow

> cast hare, dog, lion
The cast is the Hare, the Dog and the Lion.
Type tell when you're ready.

> rest
In a wood at the edge of a farm there lived a fierce Lion, a kind Dog and a
vain Hare. The Dog had two fine pies put by. A basket with two pies in it lay
in the ditch, too heavy for one to lift.
(Press Enter to go on, or type rest. Interrupt with why or insist.)
 1. The Lion stood over the Dog. "Give me a pie," he said, "or you'll never
    sleep easy again."
 2. Trembling, the Dog handed one over.
 3. The Lion stood over the Hare. "Give me a pie," he said, "or you'll never
    sleep easy again."
 4. "Do your worst," said the Hare. So the Lion took to prowling about his
    door, night after night.
 5. "Help me haul that basket out of the ditch," said the Hare to the Lion,
    "and we'll go halves."
 6. The Lion took one handle and the Hare the other, and up it came.
 7. The Hare shared fairly, one pie each, and they parted friends.
And there the matter rested.

MORAL: Those who stand up to bullies eat well.

> why moral
Had the Hare not stood firm, at line 4 or after, it would have gone like this:
  - Trembling, the Hare handed one over.
  - "Help me haul that basket out of the ditch," said the Dog to the Hare,
    "and we'll go halves."
  - The Hare took one handle and the Dog the other, and up it came.
  - The Dog shared fairly, one pie each, and they parted friends.
So he would have been no better fed in the end.

END

# A wise animal knows a nature and sees through a lie, and "wasnt" does for "wasn't".
converse <<'END'
> moral 19 h
The moral is to be: Those who think twice keep their freedom.
Pick a cast, as in: cast fox, crow

> cast bear, stork
The cast is the Bear and the Stork.
Type tell when you're ready.

> rest
In a wood at the edge of a farm there lived a wise Stork and a fierce Bear.
The Stork had eaten nothing for days.
(Press Enter to go on, or type rest. Interrupt with why or insist.)
 1. One night a storm brought down the hollow oak, and left the Bear without a
    roof.
 2. The Bear knocked at the old barn, where the Stork lived. "Let me in out of
    the cold," he said. "I promise I'll be no trouble."
 3. "I know your sort, and I don't trust you an inch," said the Stork. And she
    shut the door.
 4. "Why make do with so little?" said the Bear to the Stork. "A whole
    cartload of pies has spilled beyond the hill. Drop everything and run!"
    There was no such cart.
 5. "I know your sort, and I don't believe a word of it," said the Stork. And
    she stayed where she was.
And so the Stork was left with nothing to eat. The Bear was left out in the
cold.

MORAL: Those who think twice keep their freedom.

> why 2
On 2: The Bear chose to ask the Stork for shelter because he wanted a roof to
      call home. He took the Stork to be kind. He expected her to open her
      door. He meant all along to turn his host out.

> why did the bear tell the stork of a feast that wasnt there
On 4: The Bear chose to tell the Stork of a feast that wasn't there because he
      wanted to pay off an old score. The Stork had treated him badly. He took
      the Stork to be kind. He expected her to run after the feast.

> why stork
On 5: The Stork chose to stay put because she wanted to be free. She knew that
      the Bear was fierce. She saw through the lie.

END

# Everyone knows of a cheat, and one who believes a lie but stays put has made no mistake.
converse <<'END'
> moral 19 h
The moral is to be: Those who think twice keep their freedom.
Pick a cast, as in: cast fox, crow

> cast stork, dog
The cast is the Stork and the Dog.
Type tell when you're ready.

> rest
In a wood at the edge of a farm there lived a greedy Dog and a spiteful Stork.
The Dog had eaten nothing for days.
(Press Enter to go on, or type rest. Interrupt with why or insist.)
 1. Some days later, the Stork walked straight into a hunter's net.
 2. "Help!" cried the Stork from the net. "Dog, come and cut me loose!"
 3. "And what's in it for me?" said the Dog. And he left the Stork dangling.
 4. "Cut me out of this net," the Stork called to the Dog, "and you shall have
    a cheese for your trouble."
 5. The Dog set to work on the cords, and soon had the Stork out.
 6. "Your reward?" laughed the Stork. "You've had the honor of helping me."
    And she kept the cheese.
 7. "Why make do with so little?" said the Dog to the Stork. "A whole cartload
    of cheeses has spilled beyond the hill. Drop everything and run!" There
    was no such cart.
 8. "After the way you treated me?" said the Stork. And she stayed where she
    was.
And so the Dog was left with nothing to eat.

MORAL: Those who think twice keep their freedom.

> why dog
On 7: The Dog chose to tell the Stork of a feast that wasn't there because he
      wanted to pay off an old score. The Stork had treated him badly. He knew
      that the Stork had been caught cheating. He expected her to run after
      the feast.

> why stork
On 8: The Stork chose to stay put because she wanted to be spared the bother.
      The Dog had treated her badly. She took the Dog to be kind, when really
      he was greedy. She believed what she was told, though it wasn't true.

END

# Insisting twice puts a choice back, and tell begins again without the changes.
converse <<'END'
> moral 7 c
The moral is to be: Those who listen to flattery lose what they have.
Pick a cast, as in: cast fox, crow

> cast fox, crow
The cast is the Fox and the Crow.
Type tell when you're ready.

> rest
In a wood at the edge of a farm there lived a vain Crow and a sly Fox. The Fox
had eaten nothing for days.
(Press Enter to go on, or type rest. Interrupt with why or insist.)
 1. The Fox came upon the Crow, who had a cheese in her mouth. "How splendid
    you look!" he said. "If your voice is half as fine, you have no equal in
    the wood. Won't you sing?"
 2. The Crow drew herself up and sang, and down fell the cheese.
 3. The Fox snapped it up. "A fine voice," he said. "A pity about the wits."
And so the Crow was left with nothing to eat.

MORAL: Those who listen to flattery lose what they have.

> insist 2
Very well. It went like this instead.
 2. "No, thank you," said the Crow. And she kept a firm hold on the cheese.

> insist 2
Very well. It went like this instead.
 2. The Crow drew herself up and sang, and down fell the cheese.

> why
On 2: The Crow chose to sing because she wanted to be admired. She took the
      Fox to be kind, when really he was sly. She believed what she was told,
      and that was her mistake. She supposed that the Fox would then hand the
      cheese back.

> rest
 3. The Fox snapped it up. "A fine voice," he said. "A pity about the wits."
And so the Crow was left with nothing to eat.

MORAL: Those who listen to flattery lose what they have.

> insist 3
Very well. It went like this instead.
 3. The Fox picked it up, dusted it off and handed it back.

> rest
And so the Fox was left with nothing to eat.

I must admit that this ending proves no moral that I know.

> why moral
I haven't drawn a moral from this story.

> tell
In a wood at the edge of a farm there lived a vain Crow and a sly Fox. The Fox
had eaten nothing for days.
(Press Enter to go on, or type rest. Interrupt with why or insist.)

> rest
 1. The Fox came upon the Crow, who had a cheese in her mouth. "How splendid
    you look!" he said. "If your voice is half as fine, you have no equal in
    the wood. Won't you sing?"
 2. The Crow drew herself up and sang, and down fell the cheese.
 3. The Fox snapped it up. "A fine voice," he said. "A pity about the wits."
And so the Crow was left with nothing to eat.

MORAL: Those who listen to flattery lose what they have.

END
