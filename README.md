# Fables Made to Order

Give the fabulist a moral and some animals, and he works out a story in which their own wants and
mistakes prove it. Listeners can ask why an animal acted, or insist that it choose differently.

    stet build
    tmp/main

What you type is marked with `>` here, and his shorter replies are left out.

    > those who listen to flattery lose what they have
    > cast fox, crow
    > tell
    In a wood at the edge of a farm there lived a vain Crow and a sly Fox. The Fox
    had eaten nothing for days.
    >
     1. The Fox came upon the Crow, who had a cheese in her mouth. "How splendid
        you look!" he said. "If your voice is half as fine, you have no equal in
        the wood. Won't you sing?"
    >
     2. The Crow drew herself up and sang, and down fell the cheese.
    > why
    On 2: The Crow chose to sing because she wanted to be admired. She took the
          Fox to be kind, when really he was sly. She believed what she was told,
          and that was her mistake. She supposed that the Fox would then hand the
          cheese back.
    > insist
     2. "No, thank you," said the Crow. And she kept a firm hold on the cheese.
    > rest
    And so the Fox was left with nothing to eat.

    I must admit that this no longer shows that those who listen to flattery lose
    what they have. It has a moral of its own.
    MORAL: Those who think twice keep what they have.

| Type | To |
|-|-|
| `morals`, `animals` | list the 19 kinds of conduct and 18 outcomes, or the 18 animals |
| `those who show mercy find help in need`, or `moral 14 f` | order a moral |
| `cast lion, mouse` | pick two or more animals |
| `tell`, an empty line, `rest` | begin the story, hear its next line, or hear it to the end |
| `why`, `why 2`, `why mouse` | ask about the latest choice, a line, or an animal's latest choice |
| `why moral` | hear how the story would have gone without the conduct |
| `insist` | change the latest choice |
| `insist 2`, `insist line 2` | change the choice at that line |
| `insist mouse`, `insist the mouse` | change that animal's latest choice |
| `another`, `help`, `quit` | hear a different story, list the commands, or leave |

`no` means the same as `insist`. He never guesses what to change, so with any other words, as in
`insist that the lion keep his word`, he changes nothing. He lists the told choices of the first
animal named, with their line numbers, or asks which line or animal you mean.

## How he does it
He has no stock of stories. He chooses only the animals' natures, how they start out and one
mishap. Each animal then imagines how its choices would turn out, guessing at the others from what
it believes of them, and takes the one that suits its wants (src/minds.stet). He plays out thousands
of such plots (src/fabulist.stet), and replays each promising one without the conduct, to see
whether the outcome goes with it (src/morals.stet).

## What's proved, and what's only tested
These are proved. The first four hold because the code checks each candidate as it runs, and drops
those that fail.
- Every choice in a story, even one that a listener insisted on, serves a want of that animal's
  better than the opposite choice would, in the ending that the animal itself expects or hopes for.
- A moral is attached only if its hero behaves that way, the outcome follows, and it doesn't follow
  in a replay with the conduct barred. That replay begins the same way, and the hero never does
  what's barred in it. A moral is never left over from before the story was changed.
- If a moral says that its hero isn't believed, nobody in that replay, from the conduct on, refuses
  the hero while disbelieving it or expecting it to cheat.
- An animal that's said to live in safety ends out of fear, out of the net and out of service, and
  no line of its story makes it a servant.
- The stories that his search returns have the moral that it was given, and only animals of the cast.
- Insisting keeps the earlier lines, and the animal does what was insisted on.

These are only tested:
- That an animal's choice doesn't depend on natures it doesn't know. The code that decides is given
  only that animal's mind and what everyone can see.
- What each act does, what an animal foresees, and which events count as a conduct, an outcome or a
  doubt. The proofs take those definitions as given.
- That he finds stories, and admits a moral whenever an ending supports one.
- That the replay behind a moral about safety leaves its hero in fear.
- That every story ends.
- That `insist` changes the choice that you pointed to, or nothing.
- Reading commands, and that the words he prints match the story.
