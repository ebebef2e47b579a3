# Seat the Wedding Relatives
A deduction puzzle for the terminal. Ada calls Bo her father, but in her family's way of speaking he may be her father's brother. Seat the whole wedding party on a blank family tree, from remarks in the Eskimo, Hawaiian, Iroquois and Sudanese kinship patterns. (These are textbook simplifications of how real people speak.)

```
    ┌───────────┬─────┐     ┌──┴──┐
    ○3    ○4═╤══△5    △6═╤══○7    ○8        · ○Bea: ○Mei is my mother
    ·     ·  │  ·     ·  │ Mei    ·         · △Dev: △Kofi is my son-in-law
```

Every puzzle is fresh. Eight levels climb from one household of five to twenty guests from two families who reckon kin differently, and won't say whose side they're on.

## Running it
    stet build
    tmp/main
    tmp/main --level 5 --seed 1    # the same seed gives the same puzzles

Any level fits a terminal of 80 by 24, and the tree grows with the window.

| Key | What it does |
|-|-|
| arrows | Move between chairs |
| a guest's initial | Seat them, or with Shift, pencil them in |
| `x`, `u` | Clear the chair; undo |
| Tab, Shift-Tab | Choose a remark, and see what its term means |
| Space | Light up everyone that the term could mean from this chair |
| `,` `.` and `/` | Light up other terms; light up those who would use the term for this chair |
| `h` | Get a hint, and again for its answer |
| `n`, `1` to `8` | Start a fresh puzzle; go to a level |
| `?`, Esc, `q` | Help; put the light or hint away; quit |

## What's proved
These take the program's own table of who calls whom what as given.
- Every puzzle has a seating in which each remark is true, and no other seating fits. (Each one is checked as it's made, and the check is proved sufficient.)
- A hint that narrows down a guest's chairs never leaves out their true one, whatever mistakes are on the tree.
- The chairs chosen for the light are exactly those that have its term.
- Two guests never share a chair, and a full seating wins exactly when it fits every remark.
- Within a pattern, the words for parents, children, siblings, aunts, uncles and cousins agree from both ends: if she calls him "father", he calls her his child and never his niece.

## What's only tested
- That the terms are the textbook's. Every pair of chairs on the fullest trees is compared with a separate account in src/textbook.tests.
- That the generator finds a puzzle of the right size and difficulty for each level.
- That there's always a hint, from right or wrong seats, and that each of its steps follows from the screen.
- The wording of hints and meanings, the drawing, the keys and undo.

## The code
| In src/ | What it has |
|-|-|
| kinship, tree, family | The four patterns, who is what to whom, and the shapes of families |
| party, deduction, puzzle | What the student is told, what follows from it, and the guarantee of one seating |
| level, generator | The climb in difficulty, and fresh puzzles |
| board, light, hint, game | The state of play |
| glossary, phrases, commentary, hint_text, help | The words |
| palette, diagram, remark_list, screen, view, main | The screen and the keys |
