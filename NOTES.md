# Notes

## Open questions
The spec leaves these open. Each says what the game does today.
- **How is a department opened, with the arrows dead?** By typing a fragment that only its name has, and then Tab. So opening one costs letters too.
- **Must orders be filled in the order listed?** No, in any order.
- **Which keys wear out, and count as presses?** Only the letters. Enter, Tab, Backspace and Esc are free.
- **Must the known solution be the shortest?** No. It's a good one, and a player can sometimes beat it.

## Rules that must always hold
1. I get an item only when it's the sole match in the open list, and I always get it then if it's on order.
2. Each letter that I type costs one press of that letter. Nothing gives a press back, not even erasing, and a worn-out letter types nothing.
3. Every round can be won: its known solution fills all the orders on the keyboard that I'm given.
4. I'm never told that I'm stuck while I could still fill an order.
5. My score is exactly the presses that I wore off the keys, and the known solution is counted in the same way.
