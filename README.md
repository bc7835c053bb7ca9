# The Last Good Keys

A terminal puzzle. Fill a list of orders from a stockroom, on a keyboard that has only one to three presses left in each letter, and no arrow keys. An item can be fetched only when it's the sole match for your search, and erasing a letter doesn't give its press back. Each round ends by setting your presses beside those of a known solution.

    stet build
    tmp/main                # a random round
    tmp/main 42 --level 3   # round 42 of level 3, which is the same each time

It needs a terminal of at least 80 by 24.

| Key | What it does |
|-|-|
| A to Z | Searches for any part of a name. Only these keys wear out. |
| Enter | Fetches the order that's the sole match in the open list. |
| Tab | Opens the one department whose name matches, where a shorter search will do. |
| Esc | Clears the search, and goes back to the list of everything. |
| Backspace | Erases a letter. |
| Ctrl-R, Ctrl-G, Ctrl-Q | Start the round again, give up and see the solution, or quit. |
| ? | Shows how to play. |

## An example

`tmp/main 1`, and then Space, brings up this round:

    ╭ Orders ─────╮╭ Stockroom ────────────────────────────────────────────────────╮
    │ 5 to fill   ││   GARDEN              LAUNDRY             SEWING              │
    │ ▸ seeds     ││   barrow              airer               bobbin              │
    │ ▸ sheets    ││   compost             broom               button              │
    │ ▸ starch    ││   gloves              bucket              canvas              │
    │ ▸ pins      ││   pitchfork           hamper              hook                │
    │ ▸ thimble   ││   rake              ▸ sheets            ▸ pins                │
    │             ││ ▸ seeds               soap                spool               │
    │             ││   spade             ▸ starch            ▸ thimble             │
    │             ││   trowel              towel               zipper              │
    ╰─────────────╯╰───────────────────────────────────────────────────────────────╯
        Q ●    W ●    E ●●●  R ●    T ●●   Y ●    U ●    I ●    O ●    P ●
          A ●    S ●●   D ●●   F ●    G ●    H ●    J ●    K ●    L ●
            Z ●    X ●    C ●    V ●    B ●    N ●    M ●

`th` Enter fetches the thimble, but spends your only H. `s` Tab opens SEWING, where `m` Enter is enough, and that keeps `he` for the sheets.

## What's proved, and what's tested

Proved, for every state of a game and every key:
- An item is fetched exactly when it's on order and is the sole match in the open list at the fetch key.
- A letter is typed exactly when it has a press left, and that costs one press of it. No key gives a press back.
- Your score is the number of presses that the keyboard has lost.

Checked each time a round is made: its known solution fills every order on the keyboard that you're given.

Only tested:
- That making a round finishes, and that a round's number brings it back.
- That you're told you're stuck exactly when no order can be reached. This is compared with trying every sequence of keys in a small stockroom.
- Which department Tab opens, reading the terminal's keys, starting again, and all that's drawn, including the comparison.
