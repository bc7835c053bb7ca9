# Notes

## Open questions
None.

## Rules that must always hold
1. I get an item only when it's the sole match in the open list, and I always get it then if it's on order.
2. Each letter that I type costs one press of that letter. Nothing gives a press back, not even erasing, and a worn-out letter types nothing.
3. Every round can be won: its known solution fills all the orders on the keyboard that I'm given.
4. I'm never told that I'm stuck while I could still fill an order.
5. My score is exactly the presses that I wore off the keys, and the known solution is counted in the same way.
6. Nothing that I do after I've seen a round's solution changes the level of the next round.
7. The level that the comparison promises is the one that Space gives me.
8. A round's number and level bring back the same stockroom, orders, keyboard and solution, from one version of the game to the next.
9. I'm told that no win is left, or that a key lost the round, exactly when that's true.
10. Following the hints, or "From there", always wins.
11. A round in which I took a hint before it was decided never raises my level.
12. Going back gives me the very round that I played, with the same level, stockroom, orders and keyboard.
13. Ctrl-P never takes me to a round that I haven't played in this run.
14. Whenever the comparison tells me a losing key, I can see that key in its place on the row marked "!".
15. On 80 by 24, the comparison of any round that's dealt shows every press, with nothing cut.

## Other rules
- A department is opened by a fragment that only its name has, and then Tab. So opening one costs letters too.
- Orders may be filled in any sequence.
- Only letters wear out and count as presses. Enter, Tab, Backspace and Esc are free.
- The known solution needn't be the shortest, so a player can sometimes beat it.
- A fetched item leaves its shelf, so it no longer matches. An item that isn't on order can't be fetched.
- Fetching an item or opening a department clears the search. A department stays open until Esc, or until Tab opens another.
- Every letter starts with at least one press, even if the known solution doesn't use it.
- The levels have at most 6, 5, 3, 3 and 2 spare presses. A letter's spare presses are those beyond what the known solution uses of it, or beyond one if it uses none.
- Every round defeats one hasty player, who always takes the first of the cheapest ways to fill an order.
- Being stuck doesn't end a round. The player chooses to start again or to give up, and either is allowed at any time. The stuck notice takes the place of every other message, and comes only when no order at all is in reach, which can be well after the round was lost.
- Starting again puts back the orders along with the presses. Once the comparison is showing, every way back into the round begins at its start.
- Ctrl-P goes back one round, from the stockroom or the comparison, and opens it at its start. It does nothing at all in the help, or in the round that the run began with.
- A round that's gone back to has had its comparison, so it's practice, and Space leads to the same level as before (rule 6).
- When Space leads to a round that was left by Ctrl-P, that opens at its start too, but isn't a new round. It's practice if its comparison was shown, and then keeps the next level that was decided. Otherwise it can still win a level, unless it had a hint (rule 11).
- The first attempt to end, by its last fetch or by giving up, decides the round. If it's a win and no hint was taken in the round, the next round is a level higher, to 5 at most. Otherwise the level stays. Starting again or going back from the stockroom drops an attempt, and doesn't end it.
- Once the comparison has been shown, each later attempt at that round is practice. It's played and compared like any other, with its own presses, and has no effect on the next level. The stockroom and the comparison show "Practice" for such an attempt, and for no other.
- The comparison's bottom row says where Space leads, as in "Space next round (level 2)". The help says that only a win before the solution is seen goes up a level, and what a hint costs.
- A win is left if any keys at all, from the present search, open list and keyboard, would fill every remaining order. An attempt's losing key is the first after which none is left. It's told as "Lost at C, with 8 presses spent.", counting the presses up to and including that key.
- Ctrl-T asks for a hint, in the stockroom alone, and changes nothing in the game. The hint names an order that can be filled next with a win still left, or says that no win is left and tells the losing key. Ctrl-T again gives that order's keys, with none that could be left out, and a third changes nothing. The same attempt always gets the same hint.
- In the list of everything, a hint or a row of "From there" that would erase all of a search of two or more letters has one Esc in place of those Backspaces. That has no effect on which order and other keys are chosen. Backspaces stay for one letter, where part of the search is kept, and while a department is open.
- Typing the next of a hint's keys takes it off the front, and its Enter clears the hint. Any other key that the game accepts clears it too, as does starting again or going back. So a hint that shows no keys is cleared by every accepted key. Refused keys, arrows and the help leave it.
- A hint has its own row. Without Ctrl-T, the stockroom doesn't tell whether a win is left, beyond the stuck notice.
- Any hint, even that no win is left, marks the round "Hinted" in the stockroom and the comparison, and neither starting again nor leaving the round undoes that. A practice attempt may take hints, and shows only "Practice". Each new round begins unhinted.
- When orders went unfilled, the comparison tells the losing key, or says "A win was still left." The row with the losing key begins with "!". After the last fetch, that's a "(nothing)" row, even with 0 presses.
- Tab then swaps the known solution for "From there", which has keys that win from just before the losing key, or from where the player gave up. Its rows are the hints that would be given from there, less their Enters. Each comparison opens on the known solution, and after a win Tab does nothing.
- Everything fits on 80 by 24, with nothing cut, for any round's number.
- The levels have 5, 7, 8, 10 and 12 orders. The next round has the next number, and 0 follows 4294967295.
- The comparison has a row of keys for each order. A row that's too long is starred, and the panel's title then has "(* shortened)". A starred row shows only its letters and the losing key, which go on to more lines if need be, without splitting a key's name. No press is ever left out. A row of "From there" is meant to be typed, so it keeps every key, on more lines if need be.
- The comparison doesn't show the Enter that ends each filled order's row, unless it's the losing key. Then it counts toward whether the row is too long.
- Alt and a letter are read as Esc and that letter, except for a capital O, since a terminal's codes for other keys begin that way.
- The parts of a key's code that arrive well apart count as separate keys. The game doesn't guess that they belong together, or make Esc any slower to find out.
- Capitals count as their letters. Pastes are ignored, and so are the game's keys while the window is too small.
- Nothing is saved between runs, not even which solutions were seen.
