# Notes

## Rules that must always hold
1. Nobody lies: every remark is true in its speaker's own pattern.
2. In all six patterns and any pair, each puzzle has exactly one seating that fits every remark, and hints lead me to it from a blank tree without a guess.
3. A hint never misleads me. With its marks, it depends only on the tree, the guests, the remarks and my seats, never on the solution. It explains its term, it never builds on a wrong seat, and there's always one to be had.
4. The light shows everyone that a term could mean from a chair, and nobody else.
5. Two guests never share a chair, and I win exactly when my seating fits every remark.
6. One slip of a finger never costs me my work. Whatever `u` takes back, `U` restores exactly, until I make a new change.
7. In every window that the game accepts, a hint never hides a chair or the line that gives each side's pattern, and I can read all of it.
8. While a choice is in force, every puzzle is in the patterns that I chose. A family on its own speaks the first. Of two, the bride's speaks the first, and the groom's the second, or any of the other five if I chose only one.
9. A puzzle that `<` brings back has exactly the work that I left in it.
10. Whatever I do to one puzzle's tree never changes the other's.
11. Repeating the key that raised a question never agrees to it.
12. Turning a question down with Esc, a letter or a digit changes neither puzzle.
13. Every remark on the screen is whole, or marked as cut.

## Other rules
These are the ones that neither SPEC.md nor README.md gives.

### Kinship
- The bride and groom count as married. Marriages are between a woman and a man, as on the textbook charts.
- A guest speaks in the pattern of the family whose side their chair is on, even if they married into it. On the last level that pattern isn't shown, and has to be deduced.
- The spouse of an aunt or uncle is named as the pattern would suggest, so an Iroquois father's brother's wife is a “mother”. The “-in-law” words have their narrow English meanings, and anyone more distant has no term at all.
- In Crow, a father's sister's children are “father” and “aunt”, and a mother's brother's are a man's “son” and “daughter”, and a woman's “nephew” and “niece”. In Omaha, a mother's brother's children are “uncle” and “mother”, and a father's sister's are a woman's “son” and “daughter”, and a man's “nephew” and “niece”. These words don't pass to spouses.

### Puzzles
- No deduction needs more than three remarks at once. A puzzle on level 7 or 8 may need three, but doesn't have to.
- From level 2 on, each Crow or Omaha family makes a remark about a cross cousin, and on levels 4 and 5 at least two.
- A level's title and introduction fit the patterns that are spoken. For a Crow or Omaha family on its own, they teach its rule.
- With any choice of patterns, a puzzle appears within a few seconds.

### Seating
- A guest can't be seated or pencilled in on a chair of the other sex, or on the other family's side if their family is known.
- Seating a guest on a taken chair makes its guest stand. A chair's guesses come back when it's cleared, and clearing it again rubs them out.
- Only the ✓ and ✗ tell a right seat from a wrong one, unless the student asks for a hint.
- After `u` or `U`, the note names the change until the student does something else. Neither moves the cursor. A key that leaves the tree as it was isn't a change.
- A solved tree can't be changed.

### Hints
- A remark that's marked ✗ comes first, and that hint marks just its two guests with ?.
- Any other hint builds on just the seats that are *borne out*. It marks the rest with ?, right or wrong, says that they aren't settled yet, and counts them as free. If a deduction rules one of them out, it shows that, and otherwise it places a guest.
- A seat is borne out if a hint's kind of deduction puts that guest in that chair, from a blank tree or from other seats that are borne out, whatever order they were filled in. Such a deduction is a chain of three remarks at most, each of which involves the guest that the one before it narrowed down.
- A hint that doesn't fit below the sides' patterns comes in pages, and the bottom row says which page it is and whether there's more. Once `h` reaches the answer, it goes around the answer's pages. If the window is resized, the hint keeps its page number, or shows its last page if there are now fewer.

### Leaving a puzzle, and going back
- The game only asks if this puzzle or the kept one has unfinished work, so a solved puzzle needs no question. The question says which work would be lost, and which `<` would bring back. While it shows, the bottom row offers just its answers and the help.
- Enter raises a question on a solved tree or in the chooser, and another Enter leaves it up. Such a question names `y`, and `<` too if the kept puzzle's work is at stake.
- The letters that turn a question down are those of either case and any alphabet, including `Y` and the `q` or `n` that raised it. Any key but those, the digits, Esc and Enter does what it usually does, and withdraws the question if it has a use.
- `n` and Enter go on from the level that's showing. A puzzle that's dropped in a run of digits still uses up one of the seed's.
- An unsolved puzzle comes back with a note that says so, and that `<` returns to the other. If none has been left, a note says that. Either note lasts until the student does something else. `<` does nothing in the help.

### Choosing patterns
- The chooser opens on the present choice. 1 to 6 pick or unpick, a third pick is refused, and `?` opens the help. Enter starts a fresh puzzle on this level, even if the picks haven't changed or the tree is solved. Esc, there or at Enter's question, goes back to the puzzle and forgets the picks. No other key does anything in the chooser, not even `<`.
- The bottom row names the choice that's in force. If that leaves too little room for the keys, the arrows and the pencil are the first to go.
- `--patterns` takes one name or two, with a comma between them, in upper or lower case. Only the last such option is read. Any other value for it exits with 2, and lists the six. A second name after a space is a stray operand, which exits with 2 without that list.

### Small windows
- A long note takes its room from the remarks, and then from the list of guests. A remark that doesn't fit whole is hidden, and counted in the remarks' heading, unless the note covers that too. The remark that Tab has chosen still shows above its explanation, without the remarks' heading if need be.
- A window that's under 60 by 20, or narrower than the tree, shows a request for more room. Until it has that, keys can only open the help, go back with `<`, or leave if neither puzzle has unfinished work. `0` does nothing, and an open chooser waits with its picks, so the request then says that `<` has to wait for room and Esc.
