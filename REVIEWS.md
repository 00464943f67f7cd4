# Reviews

## 2027-01-08, after `copy`
In the inputs below, `/` separates typed lines.

### What I tried
- About 46,000 tellings by the built program, with 147 casts: 6,000 as planned, and the rest after
  up to four random changes. I asked `why` of every line, `why moral` and `copy`. Nothing crashed,
  and every copy had just the lines that stood told, and the same MORAL.
- Searching those for a moral or a reason that its story belies, and reading the rarest morals.
- `casts` for all 342 morals, about a quarter of them with a star. The slowest took 3.1 s. Where he
  offered casts I picked one, and always got a story.
- Questions in plain words, parts of phrases, huge numbers, odd spaces, and all 18 animals at once.

### Bugs
1. **A hero who is robbed is said to keep what she has.**
   - Input: `moral 16 k / cast stork, lion, crow, goat / rest / why moral`
   - Right answer: another story, or that he finds none. SPEC.md attaches a moral only if the conduct
     really leads to the outcome in that story.
   - What it did: the story ends with the Lion demanding a cheese, and "Trembling, the Goat handed
     one over." Then comes "MORAL: Those who help others keep what they have", of the Goat. The replay
     ends with the same two lines, so her help didn't save her from the loss. She only gained another
     cheese earlier, from the basket. This is rare, and also happens after a change.
2. **`why` explains a different act from the one that's named, even in his own words.**
   - Input: `moral 5 d / cast fox, wolf, sheep / rest / why did the wolf call to the fox for help?`
   - Right answer: that of `why 5`, "The Wolf chose to call to the Fox for help because...". SPEC.md
     lets listeners ask why an animal acted, `help` offers this form, and only line 5 fits.
   - What it did: "On 7: The Wolf chose to call to the Sheep for help...", with what he knew of the
     Sheep. It did likewise in both other stories in which I asked about the first of two such calls.

### For the owner to decide
I saw each of these. NOTES.md allows them or README.md names the gap, but they could trouble a user.
- **Should an animal's belief change for no reason that's told?**
  `moral 1 r / cast owl, cat / rest / why 3 / why 5`. At line 3 the Owl "thought that the trouble was
  a sham". At line 5 she cuts the same net "to see nobody in trouble". All that came between is a
  promise that she expects to be broken.
- **May the hero of "keep their word" break it?** `moral 2 n / cast bear, grasshopper, wolf / rest`.
  The Wolf is a good guest, and then gets his food by promising halves and taking both. The moral is
  "Those who keep their word eat well."
- **Is one who ends in fear of the hero a friend?**
  `moral 16 b / cast bear, stork / rest / insist 7 / rest`. "The Stork was left in fear of the Bear",
  and the Bear is said to win a friend.
- **Has a hero found "help in need" if its conduct only caused the need?**
  `moral 9 f / cast hare, wolf, mouse / rest / why moral`. In the replay the Wolf is never netted and
  asks for nothing, yet "he would have been left in trouble, with no help". His one trouble there is
  hunger, with which the story leaves him too.
- **Is one who knowingly gives her food away "cheated"?**
  `moral 7 p / cast crow, donkey, mouse / rest / why 6`. The Mouse sees through the flattery, expects
  to lose the loaf and sings out of pity. The moral is "Those who listen to flattery are cheated."
- **Should `casts` count the present cast?** `moral 10 m / cast owl, mouse, cat / rest / casts` tells
  a story for that moral, and then says "I can find no cast for that moral."
- **Should a large cast find what part of it does?** As NOTES.md says, all 18 animals find nothing
  for `moral 17 g`, though the Lion and the Mouse have a story.
- **Should the copy keep the aside about the star?** This is NOTES.md's open question.
  `moral 7 c / cast fox, crow / star crow / rest / insist 1 / a / rest / copy` ends with "That's about
  the Fox, and not the Crow.", which a teacher would have to cut.
- **Should a planned story name an animal that does nothing?**
  `moral 11 g / cast grasshopper, eagle, crow, dog / rest / copy` has the Dog in its title and opening,
  and in no line. The ticket's cases allow that after a change, but nothing was changed here.
