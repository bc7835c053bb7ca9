# The Last Good Keys

A terminal puzzle. Fill a list of orders from a stockroom, on a keyboard that has only one to three presses left in each letter, and no arrow keys. An item can be fetched only when it's the sole match for your search, and erasing a letter doesn't give its press back. Each round ends by setting your presses beside those of a known solution.

    stet build
    tmp/main                # a random round
    tmp/main 42 --level 3   # round 42 of level 3, which is the same each time

It needs a terminal of at least 80 by 24.

| Key | What it does |
|-|-|
| A to Z | Searches for any part of a name. Only these keys wear out. |
| Enter | Fetches the order that's the sole match in the open list. |
| Tab | Opens the one department whose name matches, where a shorter search will do. |
| Esc | Clears the search, and goes back to the list of everything. |
| Backspace | Erases a letter. |
| Ctrl-T | Asks for a hint, and again for its keys. It spends no press, but a hinted round can't win a level. |
| Ctrl-R, Ctrl-G, Ctrl-Q | Start the round again, give up and see the solution, or quit. |
| Ctrl-P | Goes back to the round before, at the level at which you played it, as far as the round that this run began with. |
| Space | Goes from the comparison to the next round. The bottom row says at which level. |
| ? | Shows how to play. |

Only a win with no hint, before you've seen the solution, goes up a level, to 5 at most. Until then you can start again as often as you like. Once you've won or given up, further attempts at that round are marked "Practice", and can neither win a level nor lose one.

Ctrl-P drops the attempt that you're making, which doesn't count as giving up. You've seen the solution of the round that you go back to, so it's practice. Space then leads to the round that you left, from its start, and that can still win a level unless you'd had a hint in it or seen its solution.

A hint names an order that you can fill next and still win. If no win is left, it says so, and tells the key that lost the round. After any hint the round is marked "Hinted", even if you start again, or leave it and return.

When you give up, the comparison tells that losing key too, and shows it in its place on the row marked "!". Tab then swaps the known solution for "From there", which has keys that win from just before the losing key, or from where you gave up if a win was still left.

The comparison doesn't show the Enter that ends each filled order's row, unless it's the losing key, so add it if you type a row back in. A row that's too long is starred, and keeps just its letters and any losing key.

Alt and a letter are read as Esc and that letter, which clears the search, closes the department and spends a press. Some terminals send that for Alt and an arrow too. Alt and a capital O is the exception, and isn't read as either key.

The parts of a key's code that arrive well apart, as they may on a slow connection, count as separate keys. So Left, with 80 ms between its parts, can be read as Esc and a D, which closes the department, spends a press and may lose the round. The game can't tell that from keys that you typed. Ctrl-R gets the round back, at no cost in level.

## An example

`tmp/main 1`, and then Space, brings up this round:

    ╭ Orders ─────╮╭ Stockroom ────────────────────────────────────────────────────╮
    │ 5 to fill   ││   GARDEN              LAUNDRY             SEWING              │
    │ ▸ seeds     ││   barrow              airer               bobbin              │
    │ ▸ sheets    ││   compost             broom               button              │
    │ ▸ starch    ││   gloves              bucket              canvas              │
    │ ▸ pins      ││   pitchfork           hamper              hook                │
    │ ▸ thimble   ││   rake              ▸ sheets            ▸ pins                │
    │             ││ ▸ seeds               soap                spool               │
    │             ││   spade             ▸ starch            ▸ thimble             │
    │             ││   trowel              towel               zipper              │
    ╰─────────────╯╰───────────────────────────────────────────────────────────────╯
        Q ●    W ●    E ●●●  R ●    T ●●   Y ●    U ●    I ●    O ●    P ●
          A ●    S ●●   D ●●   F ●    G ●    H ●    J ●    K ●    L ●
            Z ●    X ●    C ●    V ●    B ●    N ●    M ●

`th` Enter fetches the thimble, but spends your only H. `s` Tab opens SEWING, where `m` Enter is enough, and that keeps `he` for the sheets.

## What's proved, and what's tested

Proved, for every round and any keys:
- **Fetching.** An item is fetched exactly when it's on order and is the sole match in the open list at Enter.
- **The open list.** Tab opens a department exactly when its name is the only one that matches, and Esc opens the list of everything. Letters, Backspace and Enter leave the list as it is.
- **The search.** A letter goes on its end, and Backspace takes off just one. Esc clears it, and so do a fetch and opening a department. A key that's refused changes nothing in the game, and the game's reason for refusing it is true.
- **Wear.** A letter is typed exactly when it has a press left, and that costs one press of it. No key gives a press back during an attempt. Your score is the number of presses that the keyboard has lost.
- **An attempt.** The help, the arrows and giving up leave your search, orders and keyboard as they were, and presses are spent only on the stockroom's screen. The last fetch ends the attempt, and one that has ended can't be resumed. Starting again puts back the whole of the round's start, orders included.
- **The next round.** It has the next number. It's a level higher, to 5 at most, if you won this round before you'd had a hint in it, and before you'd seen its solution. Otherwise it's at the same level. Once the solution has been shown, nothing that you do in that run changes the next level, not even going back. An attempt is practice exactly when it began after its round's comparison.
- **Going back.** It opens the very round that you played before this one, at its start and as practice. In the run's first round it changes nothing. It never leads to a round that you haven't played in this run. The round that you leave isn't given up. When you come to it again, it still counts as hinted if it was, and still leads to the same level if you'd finished it.
- **Every round can be won.** It has something on order, and its known solution fills every order on the keyboard that you're given. Making a round can't crash.
- **Spare presses.** A round of level 1 to 5 has at most 6, 5, 3, 3 or 2 spare presses in all. A letter's spare presses are those beyond what the known solution uses of it, or beyond one if it uses none.
- **Being stuck.** A game counts as stuck exactly when orders are left and no sequence of keys, however long, could fill one.
- **The losing key.** A hint or a comparison finds that no win is left exactly when no sequence of keys, however long, would fill every order. The losing key that it gives is the first after which that was so, and its count is of the presses up to and including that key.
- **Hints.** A hint's keys fetch the order that it names, and leave a win. That stays true as you type them. Asking once gives just the order, and asking again its keys. Asking leaves your game as it was. A hint stays while you type the keys that it shows, until its Enter, and any other key that the game accepts clears it. Refused keys, the help and the arrows leave it.
- **"From there".** Its rows, each with an Enter, fill their own orders, and together win from just before the losing key, or from where you gave up. Working them out, or a hint, can't crash, short of running out of stack.
- **The comparison.** Splitting an attempt into rows can't crash, and loses no press. The rows have the keys in the sequence in which they were pressed, no row runs past a fetch, and their presses add up to the total. Which order's name a row gets is only tested.

The proofs cover what the game does and decides, and not how it reads the terminal's keys or draws the screen. These are only tested:
- That making a round finishes. It deals again until a deal will do, and nothing proves that one comes. Also that a round has its level's number of orders, that some rounds have all of their level's spare presses, and that a number brings its round back. 42 rounds of each level are compared with a recorded digest.
- Which action each of the terminal's keys stands for, on each screen, such as that Ctrl-R starts a new attempt, and doesn't forget the round's hint or result. This is tried on generated bursts of keys, and on an arrow whose code arrives in two parts.
- All that's drawn, including the words for a refusal, and that the notice shows when the game is stuck. The board is read back off the screen after each key, on generated rounds.
- That "Practice" shows on just the practice attempts, and that the level on the comparison's bottom row is the one that Space gives. Both are read off the screen over generated runs of wins, losses and replays.
- That Ctrl-P goes back from both the stockroom and the comparison, and the number, level and marks that are then drawn. Generated runs that go back and on are compared with a plain model.
- That a hint has no keys that could be left out, that it has one Esc in place of Backspaces for a whole search of two or more letters in the list of everything, that the rows of "From there" are the hints that you'd get, and that each comes within a second. The time is checked on one round of level 5, in the built program.
- How hints, "Hinted", the losing key, the "!" and "From there" are drawn. The keys of hints and of "From there" are read off the screen on generated rounds and typed back in, and have to win.
- The names, keys and counts that the comparison shows, by order and by letter, that a long row keeps every press, that the losing key is in its place on the row marked "!", and that it all fits on 80 by 24. They're read back off the screen on generated rounds of every level, and the solution that's shown is typed back in, and has to win.

Checked each time a round is made: that a hasty player, who always takes the first of the cheapest ways to fill an order, would get stuck on it. If not, it's dealt again.
