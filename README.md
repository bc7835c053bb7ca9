# The Last Good Keys

The Last Good Keys is a puzzle that you play in a terminal. You fill a list of orders by searching a stockroom, on a keyboard that has only one to three presses left in each letter, and no arrow keys. An item can be fetched only when it's the sole match for your search, and erasing a letter doesn't give its press back. So the letters that you spend on an easy order may be needed for a hard one. Every round can be won, and ends by setting your presses beside those of a known solution.

## Build it and play a round

You need the Stet toolchain, and a terminal of at least 80 columns by 24 rows. In this folder, build the game and start round 1:

```
stet build
tmp/main 1
```

It opens on the help. Press Space to get to the stockroom:

```
 THE LAST GOOD KEYS   Level 1/5   Round 1                 Presses 0 (known: 10)
╭ Orders ─────╮╭ Stockroom ────────────────────────────────────────────────────╮
│ 5 to fill   ││   GARDEN              LAUNDRY             SEWING              │
│ ▸ seeds     ││   barrow              airer               bobbin              │
│ ▸ sheets    ││   compost             broom               button              │
│ ▸ starch    ││   gloves              bucket              canvas              │
│ ▸ pins      ││   pitchfork           hamper              hook                │
│ ▸ thimble   ││   rake              ▸ sheets            ▸ pins                │
│             ││ ▸ seeds               soap                spool               │
│             ││   spade             ▸ starch            ▸ thimble             │
│             ││   trowel              towel               zipper              │
╰─────────────╯╰───────────────────────────────────────────────────────────────╯
  Search everything: █
  24 items. Type any part of a name.

    Q ●    W ●    E ●●●  R ●    T ●●   Y ●    U ●    I ●    O ●    P ●
      A ●    S ●●   D ●●   F ●    G ●    H ●    J ●    K ●    L ●
        Z ●    X ●    C ●    V ●    B ●    N ●    M ●





 Enter fetch Tab open Esc back ^T hint ^R restart ^G give up ^Q quit ? help
```

Your orders are on the left, and are marked ▸ on the shelves too. On the keyboard below, each dot is a press that's left in a letter. You could fetch the thimble with `th` and Enter, but that would spend your only H. Type these keys instead, one row after another:

| Keys | What happens |
|-|-|
| `z` Backspace | Z matches only the zipper, which nobody ordered. You erase it, but its press is gone. |
| `s` Tab | SEWING is the only department with an S, so it opens. |
| `m` Enter | In that short list, one letter is enough to fetch the thimble. |
| `pi` Enter | SEWING is still open, and you fetch the pins. |
| Esc | You go back to the list of everything. |
| `ed` Enter | You fetch the seeds. |
| `he` Enter | The H that you saved fetches the sheets. |
| `ta` Enter | You fetch the starch, which is the last order. |

The comparison then appears:

```
 THE LAST GOOD KEYS   Level 1/5   Round 1                Presses 11 (known: 10)
          All orders filled, in 1 press more than the known solution.
╭ You: 11 presses ─────────────────────╮╭ Known solution: 10 presses ──────────╮
│ ✓ thimble    3  z←s Tab m            ││ ✓ thimble    2  s Tab m              │
│ ✓ pins       2  pi                   ││ ✓ pins       2  pi                   │
│ ✓ seeds      2  Esc ed               ││ ✓ seeds      2  Esc ed               │
│ ✓ sheets     2  he                   ││ ✓ sheets     2  he                   │
│ ✓ starch     2  ta                   ││ ✓ starch     2  ta                   │
╰──────────────────────────────────────╯╰──────────────────────────────────────╯
                 A B C D E F G H I J K L M N O P Q R S T U V W X Y Z
          You    1 · · 1 2 · · 1 1 · · · 1 · · 1 · · 1 1 · · · · · 1
          Known  1 · · 1 2 · · 1 1 · · · 1 · · 1 · · 1 1 · · · · · ·











 Space next round (level 2)  ^R play this one again  ^Q quit
```

Space goes on to the next round, and Ctrl-Q quits.

Run `tmp/main` by itself for a random round, or `tmp/main 42 --level 3` for round 42 of level 3. A number and a level always give the same round. Nothing is saved between runs.

## The keys

| Key | What it does |
|-|-|
| A to Z | Searches for any part of a name. Only these keys wear out, and count as presses. |
| Enter | Fetches the sole match in the open list, if it's on order, and clears the search. The item leaves its shelf, so it no longer matches. You can take the orders in any sequence. |
| Tab | Opens the one department whose name matches, and clears the search. It stays open until you press Esc or open another. |
| Esc | Clears the search, and goes back to the list of everything. |
| Backspace | Erases a letter. |
| Ctrl-T | Asks for a hint, and again for its keys. |
| Ctrl-R | Starts the round again, with all of its orders and presses. |
| Ctrl-G | Gives up, and shows the comparison. |
| Ctrl-P | Goes back to the round before. |
| Space | Goes from the comparison to the next round. The bottom row says at which level. |
| ? | Shows how to play. |
| Ctrl-Q | Quits. |

## Levels and practice

| Level | 1 | 2 | 3 | 4 | 5 |
|-|-|-|-|-|-|
| Orders | 5 | 7 | 8 | 10 | 12 |
| Spare presses in all, at most | 6 | 5 | 3 | 3 | 2 |

A letter's spare presses are those beyond what the known solution uses of it, or beyond one if it uses none.

You can start a round again as often as you like. The first attempt that you win or give up decides it. If you won, and had no hint in that round, the next round is a level higher, to 5 at most. Otherwise the level stays the same. You've now seen the solution, so further attempts at that round are marked "Practice", and can neither win a level nor lose one.

Ctrl-P opens the round before this one, at its start and at the level at which you played it, as far back as the round that this run began with. That round is decided, so it's practice. Leaving an attempt this way doesn't count as giving up. Space leads on again to the round that you left, from its start, and that can still win a level unless you'd had a hint in it or seen its solution.

## Hints

A hint names an order that you can fill next and still win, and asking again shows its keys. If no win is left, it says so, and tells the *losing key*, which is the first key after which you couldn't win.

A hint stays while you type the keys that it shows, until its Enter. Any other letter, Backspace, Enter, Tab or Esc that the game accepts clears it, as does starting again or going back. Refused keys, the arrows and the help leave it.

Hints spend no presses, but any hint marks the round "Hinted", so that it can't win a level. The mark stays if you start again, or leave the round and return.

## The comparison

The comparison has a row of keys for each order, and counts the presses of each letter. The known solution isn't always the shortest, so you can sometimes beat it.

A row leaves out the Enter that ends it, unless that's the losing key, so add it if you type a row back in. A row that's too long is starred, and keeps just its letters and any losing key.

If no win was left when you gave up, the comparison tells the losing key, and shows it in its place on the row marked "!". Whenever you've given up, Tab swaps the known solution for "From there". That has keys that win from just before the losing key, or from where you gave up if a win was still left.

## Alt, and slow connections

Alt and a letter are read as Esc and that letter, which clears the search, closes the department and spends a press. Some terminals send Alt and an arrow as Esc and that arrow, too. Alt and a capital O is the exception, and isn't read as either key, since the codes of other keys begin that way.

The parts of a key's code that arrive well apart, as they may on a slow connection, count as separate keys. So Left, with 80 ms between its parts, can be read as Esc and a D, which closes the department, spends a press and may lose the round. The game can't tell that from keys that you typed. Ctrl-R gets the round back, at no cost in level.

## What's proved, and what's only tested

The proofs cover what the game does and decides, for every round and any keys. How it reads the terminal's keys and draws the screen is only tested. `stet prove` checks the proofs, and `stet test --scripts` runs the tests.

### Proved

- **Searching.** Letters, Backspace, Enter, Tab and Esc change the search, the open list and the shelves just as the table of keys says. An item is fetched exactly when it's on order and is the sole match at Enter. A key that's refused changes nothing in the game, and the reason for refusing it is true.
- **Wear.** A letter is typed exactly when it has a press left, and that costs one press of it. No key gives a press back during an attempt, and your score is the number of presses that the keyboard has lost.
- **Rounds.** Every round has something on order, and its known solution wins on the keyboard that you're given. It has no more spare presses than its level allows.
- **Attempts.** Presses are spent only on the stockroom's screen. The help, the arrows, hints and giving up leave your search, orders and keyboard alone. The last fetch ends an attempt, and one that has ended can't be resumed. Starting again puts back the round's whole start.
- **Levels.** The next round has the next number, and the level that "Levels and practice" gives. Nothing that you do in a run after seeing a round's solution changes that level. An attempt is practice exactly when it began after its round's comparison.
- **Going back.** It opens the very round that you played before, at its start and as practice, and changes nothing in the run's first round. The round that you leave keeps its hint's mark, and stays decided or undecided.
- **Being stuck, and losing.** A game counts as stuck exactly when orders are left and no keys at all could fill one. It counts as lost exactly when no keys at all could fill every order. The losing key is the first after which that was so, and its count is of the presses up to and including it.
- **Hints.** A hint's keys fetch the order that it names and leave a win, and that stays true as you type them. It shows its keys, stays and is cleared just as "Hints" says.
- **"From there".** Its rows, each with an Enter, fill their own orders, and together they win.
- **The comparison.** Splitting an attempt at each fetch loses no press, and keeps the keys in sequence.
- **Crashes.** Making a round and splitting an attempt can't crash. Nor can working out a hint or "From there", short of running out of stack.

### Only tested

- **Making a round.** The game deals again until a deal will do, and nothing proves that one comes. Tests also check the number of orders, and compare 42 rounds of each level with a recorded digest, so that a number keeps its round.
- **The terminal's keys.** Generated bursts of keys check which action each stands for, on each screen. Single cases check Alt, and an arrow whose code arrives in parts.
- **The stockroom's screen.** It's read back after each key, on generated rounds. Single cases check its messages, its styles and the stuck notice.
- **The marks and levels that are shown.** "Practice", "Hinted" and the next level are read off the screen, over generated runs that go back and on, and compared with a plain model.
- **Which keys a hint gives.** Tests check that none could be left out, where one Esc stands for Backspaces, and that "From there" gives the same keys. Both are read off the screen and typed back in, and have to win.
- **The comparison's screen.** Its names, keys, counts, stars and "!" are read back on generated rounds, and all have to fit on 80 by 24. The known solution is typed back in as it's shown.
- **Speed.** In one round of level 5, the built program has to show each hint and the comparison within a second.
- **The example above.** A test types its keys, and expects both of its screens.

One rule is checked each time a round is made. A hasty player, who always takes the first of the cheapest ways to fill an order, has to get stuck on it, or else it's dealt again.

## Changing it

AGENTS.md is a map of the code and the tests. NOTES.md has the rules that must always hold, and the finer points that this page leaves out. SPEC.md is the original brief.
