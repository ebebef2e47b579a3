# Seat the Wedding Relatives
A deduction puzzle for the terminal. Ada calls Bo her father, but in her family's way of speaking he may be her father's brother. Seat the whole wedding party on a blank family tree, from remarks in the Eskimo, Hawaiian, Sudanese, Iroquois, Crow and Omaha kinship patterns. (These are textbook simplifications of how real people speak.)

```
    ┌───────────┬─────┐     ┌──┴──┐
    ○3    ○4═╤══△5    △6═╤══○7    ○8        · ○Bea: ○Mei is my mother
    ·     ·  │  ·     ·  │ Mei    ·         · △Dev: △Kofi is my son-in-law
```

Every puzzle is fresh. Eight levels climb from one household of five to twenty guests from two families who reckon kin differently, and won't say whose side they're on. The climb uses the first four patterns. To practise any of the six, choose one or two: a family on its own speaks the first, and from level 6 the bride's side speaks the first and the groom's the second, or another at random.

## Running it
    stet build
    tmp/main
    tmp/main --level 5 --seed 1    # the same seed and choice give the same puzzles
    tmp/main --patterns crow,omaha # one pattern or two to practise

Any level fits a terminal of 80 by 24, and the tree grows with the window.

| Key | What it does |
|-|-|
| arrows | Move between chairs |
| a guest's initial | Seat them, or with Shift, pencil them in |
| `x`, `u`, `U` | Clear the chair; undo; redo |
| Tab, Shift-Tab | Choose a remark, and see what its term means |
| Space | Light up everyone that the term could mean from this chair |
| `,` `.` and `/` | Light up other terms; light up those who would use the term for this chair |
| `h` | Get a hint, and again for its next page, or its answer |
| `n`, `1` to `8` | Start a fresh puzzle; go to a level |
| `<` | Go back to the puzzle that you last left, with its work and its choice of patterns; again to return |
| `0` | Choose which patterns to practise |
| `?`, Esc, `q` | Help; put the light or hint away; quit |

The game asks before you leave unfinished work. Enter goes ahead, or `y` if it was Enter that raised the question. Esc, a digit or any other letter turns it down. If there's nothing to ask about, several of 1 to 8 in a row, such as a chair's number, count as leaving just once, so `<` brings back the puzzle that you started from.

## Limits
- The game saves nothing, and never shows the seed that it drew. It doesn't ask before leaving a puzzle that you've only studied, so typing `?qq` (open the help, close it, quit) loses that puzzle for good, unless you gave `--seed`.
- At a question, Backspace and Delete still clear the cursor's chair. `u` takes that back, but whatever `U` could have redone is gone.
- A key that's pressed with Alt acts as Esc and then that key, so Alt-b can seat Bea.
- Keys are taken in turn, so holding `n` down can delay Ctrl-C by seconds while the game makes each puzzle.
- If the terminal starts a paste and its end never arrives, the keys stay locked, including Ctrl-C.
- If you give `--patterns` twice, the last one wins. Names without a comma, as in `--patterns crow omaha`, are refused without a list of the six patterns.

## What's proved
The proofs are about the puzzle and the state of play. The words, the drawing, and which keys work in the help, the chooser or a small window are only tested. The proofs take as given the program's own account of who calls whom what, and of which chairs suit a guest. They don't rule out a panic.

**Puzzles and patterns**
- Every puzzle has a seating in which each remark is true, no other seating fits, and every guest is mentioned. (Each one is checked as it's made, and the check is proved sufficient.)
- You can choose two patterns at most, with no repeat. A family on its own speaks the first. With two families, the bride speaks the first and the groom doesn't. If you chose a second, he speaks that, and no other pattern is on the tree. That each of their relatives speaks as they do is only tested.
- Your choice only changes when you start a puzzle with another, which keeps you on the same level, or go back to a puzzle that had another. Opening the chooser, picking and closing it leave the puzzle and your work alone.
- Within a pattern, the words for parents, children, siblings, aunts, uncles and cousins agree from both ends: if she calls him "father", he calls her his child and never his niece. Finding how two chairs are related is only tested.
- Crow and Omaha never say "cousin", and otherwise use the same words as Iroquois. Which words they use in place of "cousin" is only tested.

**Seating**
- Two guests never share a chair, and nobody is in a chair that doesn't suit them. Until the puzzle is solved, you can put a guest in the cursor's chair if it suits them. Moving the cursor is only tested.
- A full seating wins exactly when it fits every remark. The toast is only given for a win, and the game only says "there's muttering" when a remark is false. After a win, there are no more hints or complaints about a chair.
- The light picks exactly the chairs that its term covers.

**Hints**
- A hint is worked out from just the tree, the guests, the remarks and your seats as they stand. Neither a hint nor a pencilled guess seats anyone.
- Whatever mistakes you've made, a hint has three steps at most, and none of them rules out a guest's true chair. It only sends a guest to their true chair, and only tells you to move one who is in a wrong one.
- If a hint says that two guests can't both be in the right chairs, a remark between them is false as they're seated, and at least one of them is in a wrong chair. Any other hint either doubts or builds on each of your seats, and never builds on a wrong one.
- The first `h` gives a nudge, and the answer only comes after the nudge's last page. Counting the pages, and turning them one at a time, are only tested.

**Your work**
- Until the puzzle is solved, undo takes back each change in turn, as far as the blank tree, and redo puts each back exactly. Only a new change to that puzzle ends what can be redone in it. That the note names the right change is only tested.
- Starting another puzzle or going back keeps the one that was showing, in place of any that was kept before. The exception is a level's digit straight after one that started a puzzle without a question, which leaves the kept puzzle alone. Nothing else changes it. That a key which does nothing comes between two digits is only tested.
- Going back shows the kept puzzle just as you left it: its level, choice of patterns, tree, guests, remarks, seats, guesses, cursor, chosen remark, undo and redo. It has the toast if it's solved, and never a hint, a light or a question. Going back uses up none of a seed's fresh puzzles.
- If either puzzle is unsolved and has a seat, a guess or something to undo or redo, the game asks before it quits or starts another, and only goes ahead if you agree while the question is up. A puzzle that's solved, or that you've only studied, can be dropped without a question, and Ctrl-C never asks. That the question says truly what would be lost is only tested.
- Repeating the action that raised a question never agrees to it, and turning a question down changes neither puzzle. Which keys do those things, and that Enter can't agree to the chooser's question, are only tested.

## What's only tested
src/textbook.tests is a separate account of the six patterns, and src/student.tests plays with just that and the screen. These are tested on sample puzzles from every level, unless they say more. Hints, ticks and the light are tried on fewer levels in Crow and Omaha.
- That the terms are the textbook's, for every pair of chairs on the fullest trees and on random ones.
- That the lines which are drawn are the family's ties, on random trees at random sizes.
- That each side and each guest is shown with the right pattern, and that what's on the screen has exactly one seating, which wins when it's typed in.
- That the names, the ✓ and ✗, and the light's stars are where they should be.
- That an explanation names just the relatives whom its term covers, for every term in every pattern.
- That a hint explains each term in its speaker's pattern, and that each of its sentences follows from the screen.
- That a hint marks just the seats that aren't borne out, and rules one out first if it can.
- That there's always a hint. Up to level 5, the samples are tried with every set of right seats. If a hint weren't found, the game would panic and ignore that key.
- That every page of a hint leaves the whole tree and both sides' patterns showing, and that the pages together have all of its words, in the smallest window and in random ones.
- That no note is cut short, and that no key changes or abandons work in a window that's too small to show it.
- That every remark on the screen is whole, and that the heading counts the rest, under random notes in random windows.
- That a question's key is the only one that goes ahead, that repeating a key never does, and that a letter or a digit does just what Esc does. These try every ASCII key at each kind of question, on level 1.
- That the request for room offers `<` just when it works, and warns just when Ctrl-C would lose work.
- That the generator finds a puzzle of the right size and difficulty for each level. With a choice, every pattern is tried on every level, and every pair on levels 6 to 8. The wait for a puzzle was only timed by hand: up to about a second and a half, over thousands of puzzles.
- That each Crow or Omaha family speaks of its cross cousins, and that the toast gives one away.
- That with no choice, ten seeds give the puzzles that they always have, on every level.
- The chooser, `--patterns`, and that the screen shows the choice.
- The other notes, the help's charts, the Iroquois introduction on level 5, the cross cousins in Crow's and Omaha's, and which key does what. The prose of the help and the other introductions is only checked for a few phrases.

## The code
| In src/ | What it has |
|-|-|
| kinship, tree, family | The six patterns, who is what to whom, and the shapes of families |
| party, deduction, puzzle | What the student is told, what follows from it, and the guarantee of one seating |
| level, choice, generator | The climb in difficulty, the patterns to practise, and fresh puzzles |
| board, attempt, light, hint, game | The state of play |
| glossary, phrases, introduction, commentary, hint_text, help | The words |
| palette, diagram, remark_list, screen, chooser, view, main | The screen and the keys |
| student, read_tree, read_screen, read_meaning, read_hint | For the tests: reading the screen back, and judging it by the textbook |
