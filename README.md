# Seat the Wedding Relatives
A deduction puzzle for the terminal. Ada calls Bo her father, but in her family's way of speaking he may be her father's brother. Seat the whole wedding party on a blank family tree, from remarks in the Eskimo, Hawaiian, Sudanese, Iroquois, Crow and Omaha kinship patterns. (These are textbook simplifications of how real people speak.)

```
    ┌───────────┬─────┐     ┌──┴──┐
    ○3    ○4═╤══△5    △6═╤══○7    ○8        · ○Bea: ○Mei is my mother
    ·     ·  │  ·     ·  │ Mei    ·         · △Dev: △Kofi is my son-in-law
```

Every puzzle is fresh. Eight levels climb from one household of five to twenty guests from two families who reckon kin differently, and won't say whose side they're on. The climb uses the first four patterns. To practise any of the six, choose one or two: a family on its own speaks the first, and from level 6 the bride's side speaks the first and the groom's the second, or another at random.

## Running it
    stet build
    tmp/main
    tmp/main --level 5 --seed 1    # the same seed and choice give the same puzzles
    tmp/main --patterns crow,omaha # one pattern or two to practise

Any level fits a terminal of 80 by 24, and the tree grows with the window.

| Key | What it does |
|-|-|
| arrows | Move between chairs |
| a guest's initial | Seat them, or with Shift, pencil them in |
| `x`, `u`, `U` | Clear the chair; undo; redo |
| Tab, Shift-Tab | Choose a remark, and see what its term means |
| Space | Light up everyone that the term could mean from this chair |
| `,` `.` and `/` | Light up other terms; light up those who would use the term for this chair |
| `h` | Get a hint, and again for its next page, or its answer |
| `n`, `1` to `8` | Start a fresh puzzle; go to a level |
| `<` | Go back to the puzzle that you last left, with its work and its choice of patterns; again to return |
| `0` | Choose which patterns to practise |
| `?`, Esc, `q` | Help; put the light or hint away; quit |

## What's proved
The proofs are about the puzzle and the state of play, and stop short of the words, the drawing and the keys. They take as given the program's own account of who calls whom what, and of which chairs suit a guest. They don't rule out a panic.
- Every puzzle has a seating in which each remark is true, no other seating fits, and every guest is mentioned. (Each one is checked as it's made, and the check is proved sufficient.)
- While a choice is in force, a family on its own speaks the first pick. With two families, the bride speaks it and the groom doesn't, and if there's a second pick, he speaks that and no other pattern is on the tree. That each of their relatives speaks as they do is only tested.
- A choice has two patterns at most, and no repeat. It only changes when the student asks for a puzzle with another, and confirms if there's unfinished work, and that stays on the same level; or when they go back to a puzzle that had another. Opening the chooser, picking and closing it leave the puzzle, the tree and what can be redone alone. That the chooser ignores the other keys is only tested.
- Whatever mistakes are on the tree, a hint has three steps at most, and none of them leaves out a guest's true chair. It only sends a guest to their true chair, and only moves one who is in a wrong one.
- A hint that two seats clash doubts the two guests of a remark that's false as seated, and at least one of them is wrongly seated. Any other hint either doubts a seat or builds on it, and never builds on a wrong one. A hint is worked out from the party and the seats alone, is always about the tree as it stands, and neither a hint nor a pencilled guess seats anyone.
- A hint's answer only comes after the nudge's last page. Counting the pages that a window needs is only tested.
- The chairs chosen for the light are exactly those that have its term.
- Two guests never share a chair, nobody is in a chair that doesn't suit them, and until the puzzle is solved, a guest can be put in the cursor's chair if it does. Moving the cursor is only tested.
- A full seating wins exactly when it fits every remark. The toast is only given for a win, and the muttering only when a remark is false. After a win, there are no more hints or refusals.
- Unfinished work, in this puzzle or the kept one and including work that can be redone, is only left by asking to leave and then confirming, with no action in between, or by going back, which swaps the two. (Ctrl-C is outside this.) That the question says truly what would be lost is only tested.
- Starting another puzzle or going back keeps the one that was showing, and nothing else changes what's kept. Going back shows exactly that: its level, choice, party, seats, guesses, cursor, chosen remark, undo and redo. It has the toast if it's solved, and never a hint, a light or a question. It uses up none of a seed's fresh puzzles. That the help and the chooser ignore `<`, and that a small window doesn't, is only tested.
- Until the puzzle is solved, undo takes back each change in turn, as far as the blank tree, and redo puts each back exactly. Only a new change ends what can be redone, for as long as the puzzle is showing or kept. That the note names the right change is only tested.
- Within a pattern, the words for parents, children, siblings, aunts, uncles and cousins agree from both ends: if she calls him "father", he calls her his child and never his niece. Finding how two chairs are related is only tested.
- Crow and Omaha never say "cousin", and are Iroquois wherever it doesn't. Which words they use instead is only tested.

## What's only tested
src/textbook.tests is a separate account of the six patterns, and src/student.tests plays with just that and the screen. These are tested on sample puzzles from every level, unless they say more. Hints, ticks and the light are tried on fewer levels in Crow and Omaha.
- That the terms are the textbook's, for every pair of chairs on the fullest trees and on random ones.
- That the lines which are drawn are the family's ties, on random trees at random sizes.
- That each side and each guest is shown with the right pattern, and that what's on the screen has exactly one seating, which wins when it's typed in.
- That the names, the ✓ and ✗, and the light's stars are where they should be.
- That an explanation names just the relatives whom its term covers, for every term in every pattern.
- That a hint explains each term in its speaker's pattern, and that each of its sentences follows from the screen.
- That a hint marks just the seats that aren't borne out, and rules one out first if it can.
- That there's always a hint. Up to level 5, the samples are tried with every set of right seats. If a hint weren't found, the game would panic and ignore that key.
- That every page of a hint leaves the whole tree and both sides' patterns showing, and that the pages together have all of its words, in the smallest window and in random ones.
- That no note is cut short, and that no key changes or abandons work in a window that's too small to show it.
- That the generator finds a puzzle of the right size and difficulty for each level. With a choice, every pattern is tried on every level, and every pair on levels 6 to 8. The wait for a puzzle was only timed by hand: up to about a second and a half, over thousands of puzzles.
- That each Crow or Omaha family speaks of its cross cousins, and that the toast gives one away.
- That with no choice, ten seeds give the puzzles that they always have, on every level.
- The chooser, `--patterns`, and that the screen shows the choice.
- The other notes, the help's charts, the Iroquois introduction on level 5, the cross cousins in Crow's and Omaha's, and which key does what. The prose of the help and the other introductions is only checked for a few phrases.

## The code
| In src/ | What it has |
|-|-|
| kinship, tree, family | The six patterns, who is what to whom, and the shapes of families |
| party, deduction, puzzle | What the student is told, what follows from it, and the guarantee of one seating |
| level, choice, generator | The climb in difficulty, the patterns to practise, and fresh puzzles |
| board, attempt, light, hint, game | The state of play |
| glossary, phrases, introduction, commentary, hint_text, help | The words |
| palette, diagram, remark_list, screen, chooser, view, main | The screen and the keys |
| student, read_tree, read_screen, read_meaning, read_hint | For the tests: reading the screen back, and judging it by the textbook |
