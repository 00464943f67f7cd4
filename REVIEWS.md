# Reviews
The four bugs below are fixed, and so are the guessing `why` and the up arrow. The owner has settled
the other questions, and NOTES.md has the rules as they stand.

## 2027-01-08, after `copy`
In the inputs below, `/` separates typed lines.

### What I tried
- About 46,000 tellings by the built program, with 147 casts: 6,000 as planned, and the rest after
  up to four random changes. I asked `why` of every line, `why moral` and `copy`. Nothing crashed,
  and every copy had just the lines that stood told, and the same MORAL.
- Searching those for a moral or a reason that its story belies, and reading the rarest morals.
- `casts` for all 342 morals, about a quarter of them with a star. The slowest took 3.1 s. Where he
  offered casts I picked one, and always got a story.
- Questions in plain words, parts of phrases, huge numbers, odd spaces, and all 18 animals at once.

### Bugs
1. **A hero who is robbed is said to keep what she has.**
   - Input: `moral 16 k / cast stork, lion, crow, goat / rest / why moral`
   - Right answer: another story, or that he finds none. SPEC.md attaches a moral only if the conduct
     really leads to the outcome in that story.
   - What it did: the story ends with the Lion demanding a cheese, and "Trembling, the Goat handed
     one over." Then comes "MORAL: Those who help others keep what they have", of the Goat. The replay
     ends with the same two lines, so her help didn't save her from the loss. She only gained another
     cheese earlier, from the basket. This is rare, and also happens after a change.
2. **`why` explains a different act from the one that's named, even in his own words.**
   - Input: `moral 5 d / cast fox, wolf, sheep / rest / why did the wolf call to the fox for help?`
   - Right answer: that of `why 5`, "The Wolf chose to call to the Fox for help because...". SPEC.md
     lets listeners ask why an animal acted, `help` offers this form, and only line 5 fits.
   - What it did: "On 7: The Wolf chose to call to the Sheep for help...", with what he knew of the
     Sheep. It did likewise in both other stories in which I asked about the first of two such calls.

### For the owner to decide
I saw each of these. NOTES.md allows them or README.md names the gap, but they could trouble a user.
- **Should an animal's belief change for no reason that's told?**
  `moral 1 r / cast owl, cat / rest / why 3 / why 5`. At line 3 the Owl "thought that the trouble was
  a sham". At line 5 she cuts the same net "to see nobody in trouble". All that came between is a
  promise that she expects to be broken.
- **May the hero of "keep their word" break it?** `moral 2 n / cast bear, grasshopper, wolf / rest`.
  The Wolf is a good guest, and then gets his food by promising halves and taking both. The moral is
  "Those who keep their word eat well."
- **Is one who ends in fear of the hero a friend?**
  `moral 16 b / cast bear, stork / rest / insist 7 / rest`. "The Stork was left in fear of the Bear",
  and the Bear is said to win a friend.
- **Has a hero found "help in need" if its conduct only caused the need?**
  `moral 9 f / cast hare, wolf, mouse / rest / why moral`. In the replay the Wolf is never netted and
  asks for nothing, yet "he would have been left in trouble, with no help". His one trouble there is
  hunger, with which the story leaves him too.
- **Is one who knowingly gives her food away "cheated"?**
  `moral 7 p / cast crow, donkey, mouse / rest / why 6`. The Mouse sees through the flattery, expects
  to lose the loaf and sings out of pity. The moral is "Those who listen to flattery are cheated."
- **Should `casts` count the present cast?** `moral 10 m / cast owl, mouse, cat / rest / casts` tells
  a story for that moral, and then says "I can find no cast for that moral."
- **Should a large cast find what part of it does?** As NOTES.md says, all 18 animals find nothing
  for `moral 17 g`, though the Lion and the Mouse have a story.
- **Should the copy keep the aside about the star?** This is NOTES.md's open question.
  `moral 7 c / cast fox, crow / star crow / rest / insist 1 / a / rest / copy` ends with "That's about
  the Fox, and not the Crow.", which a teacher would have to cut.
- **Should a planned story name an animal that does nothing?**
  `moral 11 g / cast grasshopper, eagle, crow, dog / rest / copy` has the Dog in its title and opening,
  and in no line. The ticket's cases allow that after a change, but nothing was changed here.

## 2027-01-08, a second look at the same code
As above, `/` separates typed lines. The first review's bugs and questions still stand.

### What I tried
- Every story that any pair has for any moral, by typing `another` until he ran out: 77,533 in all.
  Also 73,450 tellings with two to six animals, up to eight stories deep and with up to two changes.
  Nothing crashed, and no pair repeated a story for a moral.
- Keeping my own account of each story and replay from its printed words, and comparing that with
  the moral and with the last sentence of `why moral`. Reading each pairing of deed and want in `why`.
- Checking his suggestions against that full list of the pairs' stories: all 40,631 answers about
  what he could show instead, the pairs offered by 1,026 `casts`, and the order of stories under 684
  stars. All agreed. The slowest `casts` took 4.4 s, with four running at once.
- CRLF, a byte order mark, NUL, bad UTF-8, arrow keys, a 50 MB line, no last newline, a folder as
  input, and piping him into himself.

### Bugs
1. **A moral blames a harmless act for what the hero's own later cheating brought about.** Each of
   these is the first story that he tells, with no change by a listener.
   - Input: `moral 16 r / cast cat, eagle / rest`
   - Right answer: another story, or that he finds none. SPEC.md attaches a moral only if the conduct
     really leads to the outcome in that story. NOTES.md says that it doesn't count if the outcome
     turns on different conduct of the hero's in a later dealing.
   - What it did: the Eagle gives her friend the Cat a honey cake at line 7. In a new dealing she
     promises halves of the basket, and at line 10, the last, she takes both. Only that makes the Cat
     her enemy, yet the moral is "Those who help others make an enemy."
   - `moral 2 r / cast ant, eagle, goat / rest` gives "Those who keep their word make an enemy." The
     Eagle's one new enemy is the Ant, to whom she *breaks* her word at line 8.
   - `moral 11 d / cast cat, dog / rest / why 12` gives "Those who trust a promise are not believed
     when they tell the truth." The promise is kept. As `why 12` says, the Cat is disbelieved because
     she was caught cheating, which was her false alarm at line 8. After `insist 8 / a / rest`, in
     which she holds back from it, he admits that the moral no longer holds.
2. **`why moral` can close by denying what its replay has just shown.** Both cases are rare.
   - Input: `moral 1 c / cast donkey, owl, wolf / tell`, `another` six times, and `rest / why moral`
   - Right answer: a last sentence that's true of the replay, or no such moral. NOTES.md says that if
     the replay shows something that doesn't last or doesn't count, he "doesn't deny it".
   - What it did: the replay ends with the Wolf demanding a loaf, and "Trembling, the Owl handed one
     over." The next line is "So she would not have been left the poorer by anyone."
   - `moral 1 n / cast crow, goat, lion / rest / why moral` begins its replay with "The Goat shared
     fairly, one dumpling each", and closes with "So she would have gained nothing to eat."

### For the owner to decide
- **Does one who takes both shares "keep what she has"?** `moral 1 k / cast ant, crow / rest / why moral`.
  The Crow starts with one honey cake. Sharing fairly would leave her with two, and he says that she
  "would have been left the poorer".
- **Should a moral rest on a stroke of luck that only the replay shows?**
  `moral 16 i / cast fox, frog, hare / rest`. The Hare already fears the Fox, frees the Frog, and that's
  all. The moral is "Those who help others live in fear", because if he'd refused, the Frog would have
  gone on to lure the Fox into a net. Nobody who reads the copy could tell.
- **Should `casts` say how few larger casts it tried?** `moral 13 f / casts` gives "I can find no cast
  for that moral", though `cast eagle, grasshopper, lion / rest` has a story. NOTES.md allows that. I
  came across stories for 17 of the 165 morals for which he finds no cast.
- **Should `why` guess when it doesn't follow?** After `moral 7 c / cast fox, crow / rest`, each of
  `why corw`, `why line two` and `why did the fox ask the crow to sing?` explains the Fox's snatching
  the cheese at line 3. `insist` asks what was meant.
- **Should the up arrow count as the letter a?** A terminal sends it as `ESC [ A`. Pressing it and
  Enter, as if to repeat `casts`, picks the first cast and drops the story with the listeners' changes.
