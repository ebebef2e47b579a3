# Notes

## Rules that must always hold
1. Nobody lies: every remark is true in its speaker's own pattern.
2. In all six patterns and any pair, each puzzle has exactly one seating that fits every remark, and hints lead me to it from a blank tree without a guess.
3. A hint never misleads me. With its marks, it depends only on the tree, the guests, the remarks and my seats, never on the solution. It explains its term, it never builds on a wrong seat, and there's always one to be had.
4. The light shows everyone that a term could mean from a chair, and nobody else.
5. Two guests never share a chair, and I win exactly when my seating fits every remark.
6. One slip of a finger never costs me my work. Whatever `u` takes back, `U` restores exactly, until I make a new change.
7. In every window that the game accepts, a hint never hides a chair or the line that gives each side's pattern, and I can read all of it.
8. While a choice is in force, every puzzle is in the patterns that I chose. A family on its own speaks the first. Of two, the bride's speaks the first, and the groom's the second, or any of the other five if I chose only one.
9. A puzzle that `<` brings back has exactly the work that I left in it.
10. Whatever I do to one puzzle's tree never changes the other's.
11. Repeating the key that raised a question never agrees to it.
12. Turning a question down with Esc, a letter or a digit changes neither puzzle.
13. Every remark on the screen is whole, or marked as cut.

## Other rules
- The bride and groom count as married. Marriages are between a woman and a man, as on the textbook charts.
- A guest speaks in the pattern of the family whose side their chair is on, even if they married into it. On the last level that pattern isn't shown, and has to be deduced.
- The spouse of an aunt or uncle is named as the pattern would suggest, so an Iroquois father's brother's wife is a “mother”. The “-in-law” words have their narrow English meanings, and anyone more distant has no term at all.
- Crow and Omaha are Iroquois but for cross cousins, and have no “cousin”. In Crow, a father's sister's children are “father” and “aunt”, and a mother's brother's are a man's “son” and “daughter”, and a woman's “nephew” and “niece”. In Omaha, a mother's brother's children are “uncle” and “mother”, and a father's sister's are a woman's “son” and “daughter”, and a man's “nephew” and “niece”. These words don't pass to spouses.
- A guest can't be seated or pencilled in on a chair of the other sex, or on the other family's side if their family is known.
- No deduction needs more than three remarks at once, and every guest is mentioned in at least one. A puzzle on level 7 or 8 may need three, but doesn't have to.
- A remark gets ✓ or ✗ once both of its guests are seated. Nothing else tells a right seat from a wrong one, unless the student asks for a hint.
- Hints ignore pencilled guesses, and never seat anyone. A remark that's marked ✗ comes first, and that hint marks just its two guests with ?.
- A seat is *borne out* if a hint's kind of deduction puts that guest in that chair, from a blank tree or from other seats that are borne out, whatever order they were filled in. Such a deduction is a chain of three remarks at most, each of which involves the guest that the one before it narrowed down.
- Any other hint builds on just the seats that are borne out. It marks the rest with ?, right or wrong, says that they aren't settled yet, and counts them as free. If a deduction rules one of them out, it shows that, and otherwise it places a guest.
- Seating a guest on a taken chair makes its guest stand. A chair's guesses come back when it's cleared, and clearing it again rubs them out.
- Only a change to its own tree ends what can be redone in a puzzle. A key that leaves the tree as it was isn't a change.
- After `u` or `U`, the note names the change until the student does something else. Neither moves the cursor.
- Quitting with q or starting another puzzle asks first if this puzzle or the kept one has unfinished work, which includes work that can be redone, even on a blank tree. The question says which work would be lost, and which `<` would bring back. Ctrl-C doesn't ask.
- Enter agrees to a question, unless Enter raised it, on a solved tree or in the chooser. Then only `y` does, and Enter leaves it up. Such a question names `y`, and `<` too if the kept puzzle's work is at stake. While any question shows, the bottom row offers just its answers and the help.
- Esc turns a question down, and so does any digit or any other letter, in either case and any alphabet. That includes `Y`, and the `q`, `n` or digit that raised it. Any other key does what it usually does, and withdraws the question if it has a use.
- The puzzle that was last left is kept until the next is left or the program ends. `<` swaps it with the one that's showing, and never asks. It has its level, choice of patterns, seats, guesses, cursor, chosen remark and all that `u` and `U` could do, but no hint, light or question.
- If a digit starts a puzzle without a question, and the very next key is also 1 to 8, the puzzle in between is dropped and the kept one stays, however long the run. Any other key ends the run, even one that does nothing, such as 9. The dropped puzzle still uses up one of the seed's.
- A solved puzzle comes back with its toast. An unsolved one comes back with a note that says so, and that `<` returns to the other. If none has been left, a note says that. Either note lasts until the student does something else.
- `n` and Enter go on from the level that's showing. Going back neither replays nor skips any of a seed's fresh puzzles.
- A solved tree can't be changed. Enter goes to the next level, and the last level repeats.
- A window that's under 60 by 20, or narrower than the tree, shows a request for more room. Until it has that, keys can only open the help, go back with `<`, or leave if neither puzzle has unfinished work. The request names `<` if a puzzle is kept, and says that Ctrl-C loses work if either has any that's unfinished. If the chooser is open, it says that `<` has to wait for room and Esc.
- In a small window, a long note takes its room from the remarks, and then from the list of guests. A remark that doesn't fit whole is hidden, and counted in the remarks' heading, unless the note covers that too. The remark that Tab has chosen still shows above its explanation, without the remarks' heading if need be, and Esc puts a hint away.
- A hint that doesn't fit below the sides' patterns comes in pages, and the bottom row says which page it is and whether there's more. `h` gives the answer only after the nudge's last page, and then stays on the answer, going around its pages. If the window is resized, the hint keeps its page number, or shows its last page if there are now fewer.
- `--patterns` takes one name or two, with a comma between them, in upper or lower case. Any other value exits with 2, and lists the six. A second name after a space is a stray operand, which exits with 2 without that list. If the option is repeated, only the last one is read.
- A choice lasts until the chooser starts a puzzle with another, or `<` brings back one that had another. It leaves each level's guest count and difficulty alone, and any choice gives a puzzle within a few seconds. With no choice, Crow and Omaha never come up, and a seed gives the puzzles that it always has.
- From level 2 on, each Crow or Omaha family makes a remark about a cross cousin, and on levels 4 and 5 at least two. The toast gives one of those away.
- A level's title and introduction fit the patterns that are spoken. For a Crow or Omaha family on its own, they teach its rule.
- The bottom row names the choice that's in force. If that leaves too little room for the keys, the arrows and the pencil are the first to go.
- The chooser opens on the present choice. 1 to 6 pick or unpick, a third pick is refused, and `?` opens the help. Enter starts a fresh puzzle on this level, even if the picks haven't changed or the tree is solved. Esc, there or at Enter's question, goes back to the puzzle and forgets the picks. No other key does anything in the chooser. `<` does nothing there or in the help.
- In a window that's too small, even if only for the tree, neither `0` nor the chooser's keys do anything. An open chooser waits, with its picks, until there's room again.
