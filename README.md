# Fables Made to Order

Give the fabulist a moral and some animals, and he works out a story in which their own wants and
mistakes prove it. Listeners can ask why an animal acted, or insist that it choose differently.

    stet build
    tmp/main

What you type is marked with `>` here, and his shorter replies are left out.

    > those who listen to flattery lose what they have
    > cast fox, crow
    > tell
    In a wood at the edge of a farm there lived a vain Crow and a sly Fox. The Fox
    had eaten nothing for days.
    >
     1. The Fox came upon the Crow, who had a cheese in her mouth. "How splendid
        you look!" he said. "If your voice is half as fine, you have no equal in
        the wood. Won't you sing?"
    >
     2. The Crow drew herself up and sang, and down fell the cheese.
    > why
    On 2: The Crow chose to sing because she wanted to be admired. She took the
          Fox to be kind, when really he was sly. She believed what she was told,
          and that was her mistake. She supposed that the Fox would then hand the
          cheese back.
    > insist
     2. "No, thank you," said the Crow. And she kept a firm hold on the cheese.
    > rest
    And so the Fox was left with nothing to eat.

    I must admit that this no longer shows that those who listen to flattery lose
    what they have. It has a moral of its own.
    MORAL: Those who think twice keep what they have.

| Type | To |
|-|-|
| `morals`, `animals` | list the 19 kinds of conduct and 18 outcomes, or the 18 animals |
| `those who show mercy find help in need`, or `moral 14 f` | order a moral |
| `cast lion, mouse` | pick two or more animals |
| `star hare`, `star anyone` | say whom the moral is to be about, or leave that to him again |
| `casts`, and then a letter | hear up to five casts that suit the moral and the star, and pick one |
| `tell`, an empty line, `rest` | begin the story, hear its next line, or hear it to the end |
| `why`, `why 2`, `why mouse` | ask about the latest choice, a line, or an animal's latest choice |
| `why did the crow sing?` | ask about the latest time that an animal chose that deed |
| `why moral` | hear how the story would have gone without the conduct |
| `insist` | change the latest choice |
| `insist 2`, `insist line 2` | change the choice at that line |
| `insist mouse`, `insist the mouse` | change that animal's latest choice |
| `copy` | print the finished fable with your changes in it, to keep or read aloud |
| `another`, `help`, `quit` | hear a different story, list the commands, or leave |

`no` means the same as `insist`. He never guesses what to change, so with any other words, as in
`insist that the lion keep his word`, he changes nothing. He lists the told choices of the first
animal named, with their line numbers, or asks which line or animal you mean.

He doesn't guess for `why` either, so he follows few questions in plain words. After `why did` and
an animal, the deed has to be in just the words that he uses after "chose to", apart from case,
punctuation and "the". `why did the fox flatter the crow?` works, and `why did the fox flatter her?`
doesn't. With any other words, unless they have digits or "moral" in them, he lists the first-named
animal's told choices in the same way, or asks which line or animal you mean.

## How he does it
He has no stock of stories. He chooses only the animals' natures, how they start out and one
mishap. Each animal then imagines how its choices would turn out, guessing at the others from what
it believes of them, and takes the one that suits its wants (src/minds.stet). He plays out thousands
of such plots (src/fabulist.stet), and replays each promising one without the conduct, to see
whether the outcome goes with it (src/morals.stet).

For `casts` he runs that same search on one pair after another, or if no pair works, on a few threes
(src/casting.stet). With no star, he first rules out the pairs that no plot could suit
(src/screening.stet). It takes up to about five seconds, or eight on a slow machine.

## What's proved, and what's only tested
A moral's *hero* is the animal that it's about. Its *replay* is the story played again with the hero
barred from the conduct, as `why moral` tells it. A *dealing* is one request, bargain, trick or
threat, with its answer and any promise that's then kept or broken.

These are proved of every story, whether he planned it, replayed it or a listener changed it.
- It never jumps. It starts from its plot, each line starts from what the line before it left, and
  the ending is what the last one left.
- It runs its course. Each line is the most pressing choice that anyone is ready to make, one that
  a listener's insistence put in its place, or the mishap once nobody has anything more to do. It
  stops only when nobody is ready to act, and the mishap has struck or would change nothing.
- In a replay, an animal doesn't go back to a choice that's marked as overruled by a listener. It
  does what they said, or holds back. The exceptions are when a mishap has come between, or holding
  back is barred or serves no want. That `insist` leaves this mark is only tested.
- It ends. So does his work on any line that's typed, though how long that takes isn't proved.
- What an animal doesn't know never changes the choice that it makes for itself. That's the mishap
  to come, the others' minds and, unless it's sly or wise, their natures. Their natures can change
  whose turn it is.
- Every choice, even one that a listener insisted on, serves a want of that animal's better than the
  opposite choice would, as the animal expects or hopes things to go. The want may be as slight as
  being spared the bother. The code checks each choice as it runs, and drops those that fail.

These are proved of every moral, again because the code checks each one. A moral rests on one line,
which `why moral` names. Except for the rule on safety, these say nothing of the lines before it, in
which the hero may already have behaved that way, or been doubted or helped.
- Its hero behaves that way, the outcome follows, and it doesn't follow in the replay. The replay
  keeps the earlier lines, and from there on the hero never does what's barred.
- The outcome doesn't turn on different conduct of the hero's in a later dealing, other than asking
  for help.
- What it says of the hero's freedom, home, food, fear or trouble agrees with how the story ends.
- If it says that its hero keeps what it has, the hero is never put out of its home, and loses food
  only by giving, sharing or paying.
- If it says that its hero eats well or keeps what it has, it doesn't rest on the line where the
  basket's food is shared or taken.
- If it says that its hero isn't believed, is left without help, eats well, finds a home or makes an
  enemy, the conduct and the outcome both come before the first dealing in which the hero goes on to
  break its word, lie or bully. Acts of the moral's own conduct don't count.
- If it says that its hero trusts a promise or believes a rumor, the hero doesn't see through it or
  expect to be cheated.
- If it says that its hero isn't believed, nobody in the replay refuses the hero while disbelieving
  it or expecting it to cheat.
- If it says that its hero finds help in need, nobody in the replay grants the hero's request for
  food, shelter, rescue, mercy or protection, or frees it for a reward.
- If it says that its hero loses what it has, either the hero loses food in the dealing of its
  conduct, or no mishap takes any of its food in the replay. No trick or threat takes any there.
- An animal that's said to live in safety ends out of fear, out of the net and out of service, and
  no line of its story makes it a servant. Nobody threatens it once its fear is over. The replay
  leaves it in fear.

These are proved of the conversation.
- A story that he begins proves the moral that was ordered, of the star if there is one, with only
  animals of the cast. No story is left over from an earlier order, and no moral from before the
  story was changed.
- If you pick a cast that he offers and then type `tell`, he begins such a story. This holds because
  he checks each cast before he offers it.
- If a story ends with a moral about another animal than the star, he adds a line that says so.
  So does its copy.
- `copy` changes nothing: the story, its line numbers and any lettered offer stay as they were.
- He gives a copy just when he has told every line and the ending of the story as it now stands.
  The paragraphs that he gathers for it are that story's opening, its lines in order and its ending,
  with no line that a change replaced. Putting them on the page is only tested.
- `insist` can change a story only in the forms above. That he understands each of them is only
  tested.
- When he takes `insist` to mean a told choice, he changes that choice or offers lettered ways to.
  A letter then picks that way, unless casts are on offer. The earlier lines stay, and the same
  animal does something else.
- Any other `insist` leaves the story, moral, cast and star as they are. So do `why`, `casts` and a
  line that he doesn't follow.
- A line with an escape character in it, as from an arrow key, changes nothing, not even a lettered
  offer.

The proofs don't rule out a crash, and they take these as given, so they're only tested:
- What each act and mishap does, and which events count as an outcome or a doubt. So it isn't proved
  that a "friend" is friendly, that an "enemy" hasn't forgiven, or that "help" was honest. These are
  compared with a listener's own account of the story (src/ledgers.tests), on drawn stories and on a
  fixed set in which every outcome both comes and fails to.
- What an animal believes and foresees, how it weighs that, which deals are possible, which acts
  count as a conduct or are barred, and whether an outcome turns on a later act. These are tested
  mostly by examples.

These are only tested too:
- That every request, bargain, trick or threat in a story or a replay gets an answer.
- That `why` explains the choice that you pointed to, or asks which you mean. It's tried with every
  deed of some fixed stories, with words that are only like those deeds, and with drawn questions.
- That he finds stories, says so when he finds none, and admits a moral whenever one passes his
  checks. Those can be too strict, as NOTES.md says.
- That a moral about losing what one has stands, whatever flood comes in the replay, if the hero is
  robbed in the dealing of its conduct.
- That `casts` misses no cast that it should offer, keeps to its order, and takes under ten seconds.
  When an offer lapses is only tested too.
- That a star keeps his stories in their usual order, that he lists just what he could show of it,
  and that he prefers a moral about it after a change.
- That `why moral` prints the whole replay, and closes with a sentence that's true of it.
- That the printed copy, with its title and MORAL, is word for word what was heard. It's compared
  with what a listener would cut and paste, in generated conversations.
- Splitting a line into words, reading the other commands, and that the words he prints match the
  story and the choices on offer.
