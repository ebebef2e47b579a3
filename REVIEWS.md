# Reviews

## 2027-01-06, at a5e8b9b
No bug found.

### What was tried
All of it was typed into the built program, on a terminal.
- 438 puzzles: every level with no choice and with each pattern, and every pair on levels 6 to 8. A separate solver, with its own account of the patterns, read the guests, the remarks and the chairs' descriptions from the screen, and found exactly one seating for each. The longest wait for a puzzle was 1.6 seconds.
- Each was then played in its smallest window, from three random seats to a win, by its hints. Every step of a hint and every light matched the solver's, no hint hid a chair, and Tab showed every remark.
- 24 games of 400 random keys, shared between two puzzles with `<`. Each puzzle's screen stayed the same as in a run that got just its keys, and never left it.
- `<` after a win, at a question, after a change of patterns, held down, and in a window that's too small. Windows from 1 by 1 to 500 by 200, pasted text, letters outside ASCII, bad options, and no terminal.

### For the owner to decide
Each of these follows the ticket or NOTES.md, but could hurt a player.
1. **Typing a chair's number still loses the puzzle if it has two digits.** With `--level 5 --seed 1`, study the blank tree and type `12` for chair 12. That starts level 1 and then level 2, so `<` gives level 1, and level 5 is gone. Pressing 3 twice does the same. It's the slip that the ticket is about, and levels 5 to 8 all have such chairs. Should a fresh puzzle that's left at once replace the kept one?
2. **Enter twice on a solved tree drops the other puzzle's work.** With `--seed 1`, solve level 1, press Enter, seat Ines, and press `<` to look at the solved tree. Its toast says "press Enter for the next level", which sounds like the way back, and doesn't mention `<`. Enter warns that the work will be lost, but a second Enter answers the warning, and gives another level 2. If level 2 was still blank, one Enter replaces it with no warning. Should one key both raise the question and answer it?
3. **The request for room names only the key that loses work.** At 60 by 20 with `--seed 1`, seat Bea, and press 8 and Enter. The screen says "Make it larger, or press Ctrl-C to quit". q, n and 1 do nothing, and Ctrl-C loses the seating without asking. `<` brings it back. Should the request say so?
4. **A held `n` holds up Ctrl-C.** With `--level 8 --seed 1 --patterns crow,omaha`, 30 presses and then Ctrl-C took 10 seconds to quit.
