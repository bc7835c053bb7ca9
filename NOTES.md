# Notes

## Open questions
None.

## Rules that must always hold
1. I get an item only when it's the sole match in the open list, and I always get it then if it's on order.
2. Each letter that I type costs one press of that letter. Nothing gives a press back, not even erasing, and a worn-out letter types nothing.
3. Every round can be won: its known solution fills all the orders on the keyboard that I'm given.
4. I'm never told that I'm stuck while I could still fill an order.
5. My score is exactly the presses that I wore off the keys, and the known solution is counted in the same way.
6. Nothing that I do after I've seen a round's solution changes the level of the next round.
7. The level that the comparison promises is the one that Space gives me.
8. A round's number and level bring back the same stockroom, orders, keyboard and solution, from one version of the game to the next.

## Other rules
- A department is opened by a fragment that only its name has, and then Tab. So opening one costs letters too.
- Orders may be filled in any sequence.
- Only letters wear out and count as presses. Enter, Tab, Backspace and Esc are free.
- The known solution needn't be the shortest, so a player can sometimes beat it.
- A fetched item leaves its shelf, so it no longer matches. An item that isn't on order can't be fetched.
- Fetching an item or opening a department clears the search. A department stays open until Esc, or until Tab opens another.
- Every letter starts with at least one press, even if the known solution doesn't use it.
- The levels have at most 6, 5, 3, 3 and 2 spare presses. A letter's spare presses are those beyond what the known solution uses of it, or beyond one if it uses none.
- Every round defeats one hasty player, who always takes the first of the cheapest ways to fill an order.
- Being stuck doesn't end a round. The player chooses to start again or to give up, and either is allowed at any time. The stuck notice takes the place of every other message, and comes only when no order at all is in reach, which can be well after the round was lost.
- Starting again puts back the orders along with the presses. Once the comparison is showing, that's the only way back into the round.
- The first attempt to end, by its last fetch or by giving up, decides the round. If it's a win, the next round is a level higher, to 5 at most. Otherwise the level stays. Starting again from the stockroom doesn't end an attempt.
- Once the comparison has been shown, each later attempt at that round is practice. It's played and compared like any other, with its own presses, and has no effect on the next level. The stockroom and the comparison show "Practice" for such an attempt, and for no other.
- The comparison's bottom row says where Space leads, as in "Space next round (level 2)". The help says that only a win before the solution is seen goes up a level.
- Everything fits on 80 by 24, with nothing cut, for any round's number.
- The levels have 5, 7, 8, 10 and 12 orders. The next round has the next number, and 0 follows 4294967295.
- The comparison has a row of keys for each order. A row that's too long is starred and shows only its letters, which go on to more lines if need be. No press is ever left out.
- The comparison doesn't show the Enter that ends each filled order's row.
- Alt and a letter are read as Esc and that letter, except for a capital O, since a terminal's codes for other keys begin that way.
- Capitals count as their letters. Pastes are ignored, and so are the game's keys while the window is too small.
- Nothing is saved between runs, not even which solutions were seen.
