# Reviews

## 2027-01-06, at a5e8b9b
No bug found.

### What was tried
All of it was typed into the built program, on a terminal.
- 438 puzzles: every level with no choice and with each pattern, and every pair on levels 6 to 8. A separate solver, with its own account of the patterns, read the guests, the remarks and the chairs' descriptions from the screen, and found exactly one seating for each. The longest wait for a puzzle was 1.6 seconds.
- Each was then played in its smallest window, from three random seats to a win, by its hints. Every step of a hint and every light matched the solver's, no hint hid a chair, and Tab showed every remark.
- 24 games of 400 random keys, shared between two puzzles with `<`. Each puzzle's screen stayed the same as in a run that got just its keys, and never left it.
- `<` after a win, at a question, after a change of patterns, held down, and in a window that's too small. Windows from 1 by 1 to 500 by 200, pasted text, letters outside ASCII, bad options, and no terminal.

### For the owner to decide
Each of these follows the ticket or NOTES.md, but could hurt a player.
1. **Typing a chair's number still loses the puzzle if it has two digits.** With `--level 5 --seed 1`, study the blank tree and type `12` for chair 12. That starts level 1 and then level 2, so `<` gives level 1, and level 5 is gone. Pressing 3 twice does the same. It's the slip that the ticket is about, and levels 5 to 8 all have such chairs. Should a fresh puzzle that's left at once replace the kept one?
2. **Enter twice on a solved tree drops the other puzzle's work.** With `--seed 1`, solve level 1, press Enter, seat Ines, and press `<` to look at the solved tree. Its toast says "press Enter for the next level", which sounds like the way back, and doesn't mention `<`. Enter warns that the work will be lost, but a second Enter answers the warning, and gives another level 2. If level 2 was still blank, one Enter replaces it with no warning. Should one key both raise the question and answer it?
3. **The request for room names only the key that loses work.** At 60 by 20 with `--seed 1`, seat Bea, and press 8 and Enter. The screen says "Make it larger, or press Ctrl-C to quit". q, n and 1 do nothing, and Ctrl-C loses the seating without asking. `<` brings it back. Should the request say so?
4. **A held `n` holds up Ctrl-C.** With `--level 8 --seed 1 --patterns crow,omaha`, 30 presses and then Ctrl-C took 10 seconds to quit.

## 2027-01-06, at 39ec3c1
No bug found. This review looked where the one above didn't.

### What was tried
All of it was sent to the built program, on a terminal.
- 1,000 games of up to 260 random keys, over every level, with and without a choice of patterns. Each was resized as it went, between its smallest window and 230 by 70. 200 were level 8 trees that fit 60 columns, with Crow or Omaha for the longest notes.
- After each key, a separate reader worked out the family from just the drawn lines. The chairs' descriptions, each ✓ and ✗, and "As seated" agreed with it. Seats, guesses, undo, redo and the cursor matched a model. The remark that Tab chose always showed, and the count of hidden remarks was right.
- Ten whole climbs by hints and Enter, from level 1 to a second level 8: one in each pattern, and seeds 0, -1, the largest and the smallest.
- 6,000 puzzles on levels 1 to 5, in each pattern, had the right number of chairs. Those and 2,000 on level 8 each appeared within half a second.
- 20,000 changes to one tree, then as many `u` and `U`: about 2 ms a key at worst, and 30 MB.
- Function, keypad, Ctrl and Alt keys as several terminals send them. Ctrl-Z, a resize and `fg`. TERM, HUP, INT and QUIT, which put the terminal back. A closed terminal, redirected input and output, and NO_COLOR. The whole help at 60 by 20.

### For the owner to decide
1. **A key with Alt acts as Esc and then that key.** It looks deliberate, since a quick Esc and a letter then both count, but some ordinary keys are sent that way. (These cases were tried by sending the bytes, and not on those terminals.) Should such keys be told apart?
   - A Mac's Terminal sends Option-Left and Option-Right as Alt-b and Alt-f, which seat guests. With `--seed 1`, type `b`, Right, `e`, Right, `W`, `uuu`, Left, Left and Alt-b. That seats Bea, so `U` can no longer bring back Emil or the guess. With `--level 8 --seed 3`, `z` and Alt-f put Finn in Zack's chair, which `u` can take back.
   - The Linux console sends Shift-Tab as Esc and Tab. With `--level 5 --seed 1`, Space and that key put the light out and go forward to Gus's remark, where the help's Shift-Tab goes back to Zoe's.
2. **`q` closes the help, and a second `q` quits.** With `--level 5 --seed 1`, study the blank tree and type `?qq`. The game ends unasked, as README.md allows. Without `--seed`, that puzzle can't be had again, since the game never says which seed it drew. Should it print the seed as it quits?

## 2027-01-07, at 74cbb79
One small bug, in the drawing. This review looked where the two above didn't.

### Bug
1. **A long hint can cut a remark in half, and the half is shown as if it were whole.**
   - Input: `--level 8 --seed 293` in a window of 80 by 21, and then `h`.
   - What it did: the remarks have one row, which ends with "△Kofi: ○Gia is my father's brother's". Nothing marks the cut, and the heading's "11 more" counts this remark as one of the two that are showing.
   - The right answer: Kofi says "Gia is my father's brother's wife", as Esc shows. NOTES.md lets a note take its room from the remarks, but the term is the clue, and what's left reads as a cousin or an uncle. The remark should show whole, be marked as cut, or be counted among the hidden ones.
   - It's rare: 3 of about 800 puzzles with a Sudanese family, all on level 8 with 20 or 21 rows, and never at 80 by 24. One of the cut remarks had its ✓.

### What was tried
All of it was sent to the built program, on a terminal.
- The ticket's seven cases, in tmux.
- Those 800 puzzles, played by hints and Tab in windows of 79 to 100 columns and 20 to 24 rows, where remarks wrap in two columns.
- The longest notes: 300 level 8 puzzles in their smallest windows, with every guest pencilled in every chair that suits them, and everyone then seated at random. No explanation covered the tree or the sides' patterns, though some left no row to spare.
- 400 toasts, over every level and pattern, in their smallest windows. Each was whole, agreed with a remark and with "As seated", and gave away a cross cousin where NOTES.md says that it does.
- 3,600 puzzles on levels 6 and 7, with each of the 36 choices. All had the chosen patterns and the right number of guests, and the longest wait was a second.
- 200 random seeds, six puzzles each, against a build of 37bb14b, from before Crow, Omaha and `<`. They gave the same puzzles, with `<`, hints and the help in between.
- 1,500 arrows typed ahead of slow puzzles, key sequences that stop short or arrive in two parts, a terminal that reports no size, the help resized as it scrolls, and repeated options. An idle game uses no processor time.

### For the owner to decide
1. **`y` and `n` don't answer "Quit?", and each can cost work.** The question does say to press Enter or Esc, but these are the usual answers. Should other keys just put the question away?
   - `n` turns it into "Start another puzzle?", with the same warning below, and Enter then agrees. With `--seed 1`, type `b`, `n`, Enter and `q`, and answer `n` and Enter for "no". The puzzle in which Bea was seated is gone.
   - `y` seats Yara or Yuri. With `--seed 9`, type `m`, Right, Right, `z`, `u` and `q`, and answer `y`. The game goes on with Yara in chair 3, and `U` can no longer bring back Zoe.
2. **Two patterns without the comma.** `--patterns crow --patterns omaha` drops Crow without a warning, so level 6 with `--seed 1` is Omaha and Iroquois. `--patterns crow omaha` exits with 2, but says only that "it doesn't take any operands". NOTES.md says that anything but one name, or two with a comma, exits with 2 and lists the six. Should that cover these?
3. **A paste whose end never arrives locks the keys.** After the bytes that start a paste (Esc `[200~`) and nothing more, no key worked, even Ctrl-C 12 seconds later. It would take a faulty terminal or link, and was only seen by sending the bytes.
