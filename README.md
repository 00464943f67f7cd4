# Fables Made to Order

This terminal program makes up short fables, for a parent or a teacher to share with children. You
give the fabulist a moral and some animals, and he works out a story in which their own wants and
mistakes prove it. Listeners can ask why an animal acted, or insist that it choose differently. He
then carries on from there, and admits whatever moral the new ending supports.

Build it and start it with these two commands.

    stet build
    tmp/main

## An example
This is a whole conversation. What you type is marked with `>`, which you leave out. Where the `>`
stands alone, just press Enter.

    FABLES MADE TO ORDER
    Give me a moral and some animals, and I'll find a story that proves it. Try:

        those who demand a protector lose their freedom
        cast sheep, wolf, lion
        tell

    Type morals or animals to see what I have, or help for the rest.

    > those who listen to flattery lose what they have
    The moral is to be: Those who listen to flattery lose what they have.
    Pick a cast, as in: cast fox, crow

    > cast fox, crow
    The cast is the Fox and the Crow.
    Type tell when you're ready.

    > tell
    In a wood at the edge of a farm there lived a vain Crow and a sly Fox. The Fox
    had eaten nothing for days.
    (Press Enter to go on, or type rest. Interrupt with why or insist.)

    >
     1. The Fox came upon the Crow, who had a cheese in her mouth. "How splendid
        you look!" he said. "If your voice is half as fine, you have no equal in
        the wood. Won't you sing?"

    >
     2. The Crow drew herself up and sang, and down fell the cheese.

    > why
    On 2: The Crow chose to sing because she wanted to be admired. She took the
          Fox to be kind, when really he was sly. She believed what she was told,
          and that was her mistake. She supposed that the Fox would then hand the
          cheese back.

    > insist
    Very well. It went like this instead.
     2. "No, thank you," said the Crow. And she kept a firm hold on the cheese.

    > rest
    And so the Fox was left with nothing to eat.

    I must admit that this no longer shows that those who listen to flattery lose
    what they have. It has a moral of its own.
    MORAL: Those who think twice keep what they have.

    > copy
    THE CROW AND THE FOX

    In a wood at the edge of a farm there lived a vain Crow and a sly Fox. The Fox
    had eaten nothing for days.

    The Fox came upon the Crow, who had a cheese in her mouth. "How splendid you
    look!" he said. "If your voice is half as fine, you have no equal in the wood.
    Won't you sing?"

    "No, thank you," said the Crow. And she kept a firm hold on the cheese.

    And so the Fox was left with nothing to eat.

    MORAL: Those who think twice keep what they have.

Type `help` at any time to list the commands, and `quit` to leave. Nothing is saved.

## Ordering a fable
A moral joins one of 19 kinds of conduct to one of 18 outcomes, and `morals` lists them. You can
write yours out, as in `those who show mercy find help in need`, or give its number and letter, as
in `moral 14 f`. Then pick two or more of the 18 `animals`, as in `cast lion, mouse`.

The animal that a moral is about is its *hero*. To choose the hero yourself, name a star, as in
`star hare`. Type `star anyone` to leave that to him again.

Not every cast can prove every moral, and he says so if he finds no story. Type `casts` to hear up
to five casts that suit your moral and your star, and then type a letter to pick one. That search
can take several seconds.

## Hearing it
Type `tell` to begin. Press Enter for each new line, or type `rest` to hear it to the end. Type
`another` for a different story with the same moral and cast.

Type `why` to ask about the latest choice, `why 2` to ask about a line, or `why mouse` to ask about
that animal's latest choice. Once he has given the moral, `why moral` tells the *replay*, which is
how the story would have gone if the hero had been barred from the conduct.

He doesn't guess what you mean, so he follows few questions in plain words. After `why did` and an
animal, the deed has to be in just the words that he uses after "chose to", apart from case,
punctuation and "the". `why did the fox flatter the crow?` asks about the latest time that the Fox
did so, but `why did the fox flatter her?` doesn't work. With any other words, unless they have
digits or "moral" in them, he lists the told choices of the first animal that you named, with their
line numbers, or asks which line or animal you mean.

## Changing it
Type `insist` to change the latest choice. Type `insist 2` or `insist line 2` to change the choice
at that line, and `insist mouse` or `insist the mouse` to change that animal's latest one. `no`
means the same as `insist`. If the animal could do several other things, he lists them, and you type
a letter. To start the story again without your changes, type `tell`.

Those are the only forms that change a story. With any other words, as in `insist that the lion keep
his word`, he changes nothing. He lists that animal's told choices as he does for `why`, or asks
which line or animal you mean.

## Copying it
Once he has told the ending, type `copy`. He prints the whole fable with your changes in it, for you
to keep or read aloud. If you change it again, hear the new ending before you ask for a new copy.

## How he does it
He has no stock of stories. He makes up only a plot, which is the animals' natures, how they start
out and at most one mishap (src/plotting.stet). Each animal then imagines how its choices would turn
out, and takes the one that suits its wants (src/minds.stet). A story is a chain of *dealings*, each
of which is one request, bargain, trick or threat, with its answer and any promise that's then kept
or broken. He plays out thousands of plots (src/fabulist.stet), and replays each promising one to
see whether the outcome goes with the conduct (src/morals.stet). For `casts` he runs that search on
one cast after another (src/casting.stet). NOTES.md has the finer rules.

## What's proved, and what's only tested
`stet prove --thorough` checks the proofs, and `stet test --thorough --scripts` runs the tests.
Without `--thorough`, the scripts get a build that's too slow for their ten-second check on `casts`.

**Every story,** whether planned, replayed or changed, is proved to follow on from its plot with no
jumps, to go on until nobody is ready to act, and to end. Each line is the most pressing choice that
anyone has, one that a listener's insistence put in its place, or the mishap. What an animal doesn't
know never changes the choice that it makes for itself, though it can change whose turn it is. Every
choice serves some want of the animal's, however slight, because the code checks each one.

**Every moral** is checked as it's attached, and so these are proved of it. The hero behaves that
way, the outcome follows, and it doesn't follow in the replay. It doesn't turn on different conduct
of the hero's in a later dealing, other than asking for help. What the moral says of the hero's
freedom, home, food, fear or trouble agrees with the ending. A moral rests on one line, and the hero
may already have behaved that way before it.

Some morals need more, as NOTES.md lists. Its rules on keeping what one has, on the basket, on the
hero's other wrongs, and on trusting and believing are proved. A hero who lives in safety is proved
to be left free and in peace. It's also proved that no replay shows the theft of food, the doubt or
the aid that its moral puts down to the conduct. The exact claims are in src/provisos.stet, and what
they leave out of that list is only tested.

**In the conversation,** these are proved.
- His work on any line that you type comes to an end, though how soon isn't proved.
- A story that he begins proves your moral, of your star, with only animals of your cast. A cast
  that he offers has such a story, because he checks it first. If a changed story's moral is about
  another animal than the star, he says so.
- When he takes `insist` to mean a told choice, he changes that choice or offers lettered ways to,
  and the earlier lines stay. No offer or moral is left over from before a change.
- Any other `insist` leaves the order and the story as they are. So do `why`, `casts`, `copy` and a
  line that he doesn't follow, such as one with an arrow key in it.
- He gives a copy just when he has told the whole story as it now stands, and the paragraphs that he
  gathers for it are that story's.

**Take the rest as only tested.** The proofs don't rule out a crash.
- The proofs take as given what each act and mishap does, and what counts as a conduct, an outcome
  or a doubt. So it isn't proved that a "friend" is friendly, or that "help" was honest. Scenes and
  outcomes are compared with a listener's own account of each story (src/ledgers.tests).
- They also take as given what an animal believes and foresees, which deals are possible, and
  whether an outcome turns on a later act. Those are tested mostly by examples.
- It's only tested that he finds the stories, morals and casts that he should, in the right order,
  and that `casts` takes under ten seconds.
- It's only tested that he understands what you type, that `why` explains the choice that you
  pointed to, and that the words he prints in the telling, the replay and the copy match the story.
