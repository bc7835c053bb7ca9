# Notes

## Open questions
None.

## Rules that must always hold
1. I get an item only when it's the sole match in the open list, and I always get it then if it's on order.
2. Each letter that I type costs one press of that letter. Nothing gives a press back, not even erasing, and a worn-out letter types nothing.
3. My score is exactly the presses that I wore off the keys, and the known solution is counted in the same way.
4. Every round can be won: its known solution fills all the orders on the keyboard that I'm given.
5. A round's number and level bring back the same stockroom, orders, keyboard and solution, from one version of the game to the next.
6. I'm never told that I'm stuck while I could still fill an order. I'm told that no win is left, or that a key lost the round, exactly when that's true.
7. Following the hints, or "From there", always wins.
8. Space gives me the level that the comparison promises. A round in which I took a hint before it was decided never raises my level, and nothing that I do after I've seen its solution changes the next round's.
9. Going back gives me the very round that I played, with the same level, stockroom, orders and keyboard, and never one that I haven't played in this run.
10. Whenever the comparison tells me a losing key, I can see that key in its place on the row marked "!".
11. On 80 by 24, every screen of any round that's dealt fits with nothing cut, and the comparison shows every press.

## Other rules
These are the ones that neither SPEC.md nor README.md gives.

### Keys and rounds
- Capitals count as their letters. Pastes are ignored, and so are the game's keys while the window is too small, though Ctrl-Q still quits.
- Ctrl-T and Ctrl-G work only in the stockroom. Ctrl-R and Ctrl-P work in the comparison too, but not in the help.
- The round after 4294967295 is 0.
- The help says that only a win before the solution is seen goes up a level, and what a hint costs.
- A practice attempt is played and compared like any other, with its own presses. It may take hints, and is then still marked only "Practice".

### Being stuck
- The stuck notice comes only when no order at all is in reach, which can be well after the round was lost. Short of a hint, the stockroom says nothing else about whether a win is left.
- It takes the place of every other message, but a hint has its own row. It doesn't end the attempt, so the player chooses to start again or to give up.

### Hints and "From there"
- The same attempt always gets the same hint, and a third Ctrl-T changes nothing. The rows of "From there" are the hints that would be given from there.
- None of a hint's keys could be left out, but other keys may win in fewer.
- In the list of everything, a hint that would erase all of a search of two or more letters has one Esc in place of those Backspaces. That has no effect on which order and other keys are chosen. Backspaces stay for one letter, where part of the search is kept, and while a department is open.
- Typing the next of a hint's keys takes it off the front. A hint that shows no keys is cleared even by the right one.

### The comparison
- A losing key is told as "Lost at C, with 8 presses spent.", counting the presses up to and including it. If orders went unfilled and there's none, the comparison says "A win was still left."
- The keys after the last fetch have a "(nothing)" row if they include a press or the losing key.
- A losing Enter counts toward whether its row is too long. If one of the player's rows is starred, the panel's title has "(* shortened)". A starred row goes on to more lines if need be, without splitting a key's name.
- A row of "From there" is meant to be typed, so it's never starred, and goes on to more lines with all of its keys.
- Each comparison opens on the known solution, and after a win Tab does nothing.
