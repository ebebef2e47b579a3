# Seat the Wedding Relatives
This is a deduction puzzle for the terminal, and a way to practise the kinship patterns of an introductory anthropology course. Ada calls Bo her father, but in her family's way of speaking he may be her father's brother. From remarks like hers, you seat a whole wedding party on a blank family tree.

The guests speak in the Eskimo, Hawaiian, Sudanese, Iroquois, Crow and Omaha patterns, which are textbook simplifications of how real people speak. Every puzzle is made fresh. Eight levels climb from one household of five to twenty guests from two families, who reckon kin differently and won't say whose side they're on.

## Your first puzzle
Build the game with Stet, and start it in a terminal of 80 columns by 24 rows. Every level fits in that, and the tree grows with the window.

    stet build
    tmp/main --seed 1

You'll see this puzzle:

```
                           ╭────○1───╮     ┌────△2───┐
                           │         │══╤══│         │
                           ╰─────────╯  │  └─────────┘
                                        │
                                        │
                        ┌───────────────┤
                        │               │
                        │               │
                   ┌────△3───┐     ┌────△4───┐     ╭────○5───╮
                   │         │     │         │══♥══│         │
                   └─────────┘     └─────────┘     ╰─────────╯
─────────────────────────── The groom's side: Eskimo ───────────────────────────
 Guests:   ○Bea ○Olga △Emil △Ravi △Walt
── Remarks ───────────────────────────────────── Level 1 of 8 · 0 of 5 seated ──
 · ○Bea: △Emil is my husband            · △Walt: ○Bea is my mother
 · ○Olga: △Ravi is my husband
── One household ───────────────────────────────────────────────────────────────
 Dinner is served, and the place cards are lost! Work out from the remarks who
 sits where. Move with the arrows, and type a guest's initial to seat them. ○
 is a woman, △ is a man, and ═ is a marriage. This family speaks as English
 does, which textbooks call the Eskimo pattern.


 ? help  ←↑↓→ move  a-z seat  A-Z guess  Tab remark  Space light  h hint  q quit
```

Walt calls Bea his mother, and the only woman with children is in chair 1. So Bea sits there, and her husband Emil sits in chair 2. That leaves chairs 5 and 4 for Olga and her husband Ravi, and chair 3 for Walt.

The cursor starts on chair 1. Type `b`, Right, `e`, Right, `w`, Right, `r`, Right and `o`. Each remark gets a ✓ or a ✗ once both of its guests are seated, and at the end the game says "Everyone is seated!". Press Enter for the next level, or `q` to quit.

## Playing
| Key | What it does |
|-|-|
| arrows | Move between chairs. |
| a guest's initial | Seat them, or with Shift, pencil them in. |
| `x`, `u`, `U` | Clear the chair, undo and redo. |
| Tab, Shift-Tab | Choose a remark, and see what its term means. |
| Space | Light up everyone that the term could mean from this chair. |
| `,` and `.` | Light up other terms. |
| `/` | Light up those who would use the term for this chair. |
| `h` | Get a hint. Press it again for the hint's next page, or its answer. |
| `n`, `1` to `8` | Start a fresh puzzle on this level, or on the level with that number. |
| Enter | Go to the next level after a win. The last level repeats. |
| `<` | Go back to the puzzle that you last left. Press it again to return. |
| `0` | Choose which patterns to practise. |
| Esc | Put the light or the hint away. |
| `?`, `q` | Open the help, and quit. |

The game asks before you leave unfinished work. Enter goes ahead, unless it was Enter that raised the question, and then only `y` does. Esc, a digit or any other letter turns the question down. Ctrl-C quits without asking.

If there's nothing to ask about, several of 1 to 8 in a row count as leaving just once. So if you type a chair's number by mistake, `<` brings back the puzzle that you started from.

The usual climb never uses Crow or Omaha. To practise any of the six patterns, choose one or two with `0` or `--patterns`. A family on its own speaks the first. From level 6, the bride's side speaks the first, and the groom's speaks the second, or another at random if you chose only one. The levels keep their size and difficulty.

    tmp/main                        # Start on level 1, with new puzzles each time.
    tmp/main --level 5 --seed 1     # The same seed and choice give the same puzzles.
    tmp/main --patterns crow,omaha  # Practise one pattern or two.

## Limits
- The game saves nothing, and never shows the seed that it drew. It doesn't ask before leaving a puzzle that you've only studied, so typing `?qq` (open the help, close it, quit) loses that puzzle for good, unless you gave `--seed`.
- At a question, Backspace and Delete still clear the cursor's chair. `u` takes that back, but whatever `U` could have redone is gone.
- A key that's pressed with Alt acts as Esc and then that key, so Alt-b can seat Bea.
- Keys are taken in turn, so holding `n` down can delay Ctrl-C by seconds while the game makes each puzzle.
- If the terminal starts a paste and its end never arrives, the keys stay locked, including Ctrl-C.
- If you give `--patterns` twice, the last one wins. Names without a comma, as in `--patterns crow omaha`, are refused without a list of the six patterns.

## What's proved
`stet prove` shows that these hold for every puzzle and every state of play. The proofs are about the game's actions, and stop short of the keyboard and the screen. Ctrl-C isn't one of those actions. They take as given the program's own account of how two chairs are related, of who calls whom what, and of which chairs suit a guest. They don't rule out a panic.

**Puzzles and patterns**
- Every puzzle has a seating in which each remark is true, no other seating fits, and every guest is mentioned. Each puzzle is checked for this as it's made, and the check is proved to be enough.
- You can choose two patterns at most, with no repeat. A family on its own speaks the first. With two families, the bride speaks the first and the groom doesn't. If you chose a second, he speaks that, and no other pattern is on the tree.
- Your choice only changes when you start a puzzle with another, which keeps you on the same level, or go back to a puzzle that had another. Opening the chooser, picking and closing it leave the puzzle and your work alone.
- Within a pattern, the words for parents, children, siblings, aunts, uncles and cousins agree from both ends: if she calls him "father", he calls her his child and never his niece.
- Crow and Omaha never say "cousin", and wherever Iroquois has any other word, they use the same one.

**Seating**
- Two guests never share a chair, and nobody is in a chair that doesn't suit them. Until the puzzle is solved, you can put a guest in the cursor's chair if it suits them.
- A full seating wins exactly when it fits every remark. The toast is only given for a win, and the game only says "there's muttering" when a remark is false. After a win, there are no more hints or complaints about a chair.
- The light picks exactly the chairs that its term covers.

**Hints**
- A hint is worked out from just the tree, the guests, the remarks and your seats as they stand. Neither a hint nor a pencilled guess seats anyone.
- Whatever mistakes you've made, a hint has three steps at most, and none of them rules out a guest's true chair. It only sends a guest to their true chair, and only tells you to move one who is in a wrong one.
- If a hint says that two guests can't both be in the right chairs, a remark between them is false as they're seated, and at least one of them is in a wrong chair. Any other hint either doubts or builds on each of your seats, and never builds on a wrong one.
- A hint starts with a nudge, and its answer only comes after the nudge's last page.

**Your work**
- Until the puzzle is solved, undo takes back each change in turn, as far as the blank tree, and redo puts each back exactly. Only a new change to that puzzle ends what can be redone in it.
- Starting another puzzle or going back keeps the one that was showing, in place of any that was kept before. The exception is a level's digit straight after one that started a puzzle without a question, which leaves the kept puzzle alone. Nothing else changes it.
- Going back shows the kept puzzle just as you left it: its level, choice of patterns, tree, guests, remarks, seats, guesses, cursor, chosen remark, undo and redo. It has the toast if it's solved, and never a hint, a light or a question. Going back uses up none of a seed's fresh puzzles.
- If either puzzle is unsolved and has a seat, a guess or something to undo or redo, the game only quits or starts another if you agree while it's asking about that.
- Repeating the action that raised a question never agrees to it, and turning a question down changes neither puzzle.

## What's only tested
`stet test --scripts` checks the rest. The tests have their own account of the six patterns, in src/textbook.tests, and a student who plays with just that and the screen, in src/student.tests. They use sample puzzles from every level unless a line says otherwise, though hints, ticks and the light are tried on fewer levels in Crow and Omaha.

**Puzzles and patterns**
- The program finds how two chairs are related and gives the textbook's term, including the words that Crow and Omaha have in place of "cousin". This is tried for every pair of chairs, on the fullest trees and on random ones.
- The generator finds a puzzle of the right size and difficulty for each level, and each newlywed's relatives speak as the newlywed does. Every pattern is tried on every level, and every pair on levels 6 to 8.
- Each Crow or Omaha family speaks of its cross cousins, and the toast gives one away.
- With no choice, ten seeds give the puzzles that are recorded for them, on every level.

**The screen**
- The lines that are drawn are the family's ties, on random trees at random sizes.
- Each side and each guest is shown with the right pattern, and so is your choice. What's on the screen has exactly one seating, which wins when it's typed in.
- The names, the ✓ and ✗, and the light's stars are where they should be.
- No note is cut short. Every remark on the screen is whole, and the heading counts the rest, under random notes in random windows.

**The words**
- An explanation names just the relatives whom its term covers, for every term in every pattern.
- A question says truly what would be lost, and the note after an undo or a redo names the right change.
- The other notes, the help's charts, the Iroquois introduction on level 5, and the cross cousins in Crow's and Omaha's introductions are right. The prose of the help and of the other introductions is only checked for a few phrases.

**Hints**
- A hint explains each term in its speaker's pattern, and each of its sentences follows from the screen.
- A hint marks just the seats that aren't borne out, and rules one out first if it can.
- There's always a hint. Up to level 5, the samples are tried with every set of right seats. If a hint weren't found, the game would panic and ignore that key.
- A hint's pages are counted rightly and turn one at a time. Each leaves the whole tree and both sides' patterns showing, and together they have all of its words, in the smallest window and in random ones.

**The keys**
- Each key does what the table says, and the help, the chooser and `--patterns` work as described.
- A question's own key is the only one that goes ahead, so Enter can't agree to the chooser's question. Repeating a key never goes ahead, and any other letter or digit does just what Esc does. Every ASCII key is tried at each kind of question, on level 1.
- Any key but 1 to 8 ends a run of digits, even one that does nothing.
- No key changes or abandons work in a window that's too small to show it. The request for room offers `<` just when it works, and warns just when Ctrl-C would lose work.

The wait for a puzzle was only timed by hand. Over thousands of puzzles, the longest was about a second and a half.

## The code
NOTES.md has the rules that any change has to keep.

| Modules in src/ | What they have |
|-|-|
| kinship, tree, family | The six patterns, who is what to whom, and the shapes of families |
| party, deduction, puzzle | What the student is told, what follows from it, and the guarantee of one seating |
| level, choice, generator | The climb in difficulty, the patterns to practise, and fresh puzzles |
| board, attempt, light, hint, game | The state of play |
| game_rules | What each action is proved to do |
| glossary, phrases, introduction, commentary, hint_text, help | The words |
| layout, screen | Which rows each part of the playing screen gets, and painting them |
| palette, diagram, guest_list, remark_list, bottom_row | The colors, and the parts of that screen |
| chooser, view, main | The chooser, what each key does, and starting up |

A module's tests are in the .tests file of the same name. These have no module of their own:

| .tests files in src/ | What they have |
|-|-|
| questions, going_back, undo, practice, small_window | The tests of one subject each, played from the keyboard |
| keyboard, samples | The keys and the games that the tests share |
| textbook, student, read_tree, read_screen, read_meaning, read_hint | The helpers that read the screen back, and judge it by the textbook |
