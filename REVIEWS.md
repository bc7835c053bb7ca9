# Reviews

## 2027-01-08, at 2799436: no bug found

### What was tried
The built program was played on an 80 by 24 terminal, and its screens were checked against a model written for this review.
- **Hints and the comparison.** 2,360 clumsy attempts, at every level. Each hint fetched its order, each "From there" won, and nothing was cut off. On the 637 that were unfinished at level 1, a separate solver agreed on whether a win was left, and that none was left after the losing key. It found no key that a hint could leave out, in hints of up to 9 keys.
- **Going back and on.** 6,480 moves of winning, giving up, hints, the help, Ctrl-R, Ctrl-P and Space, also across round 4294967295. The number, level, marks and next level were right after each, and every round came back as it was dealt.
- **Speed.** Through a caller that isn't committed, 30,000 rounds of level 5, with four positions in each. No deal took over 0.2 s, and no hint over 0.15 s. 20,000 Backspaces and then a hint took 3 s in all.
- **Edges.** A whole keyboard in one search, a hint of 27 keys, windows from 1 by 1 to 200 by 60, pastes, other alphabets, broken UTF-8, Esc with other keys, Ctrl-Z, signals, a hangup, no terminal, piping it into itself and bad arguments.

### For the owner to decide
Neither breaks a rule.
1. **A stray Alt can lose a round.** README.md gives this limit, and a ticket settled it for letters, but not for arrows. In round 7 of level 1, type `a` Tab `b` Enter `mp` Enter, and then Alt-Left as some terminals send it (Esc, and then the arrow). The screen says only "The arrow keys died years ago.", but CAMPING has closed, and a hint says "Lost at Esc, with 4 presses spent." Alt-Q does the same, and spends the Q. Ctrl-R gets the round back at no cost in level.
2. **A hint erases a search one letter at a time, where one Esc would do.** In the list of everything of round 10 of level 1, type `qzxjvyfgwkbuhmdpcnlrsion`, and Ctrl-T twice. It shows 24 Backspaces and then `ta` Enter, and "From there" does too. None of them could be left out, but Esc `ta` Enter is the same move, and is easier to read.

## 2027-01-08, at 742d809: no bug found

### What was tried
This review looked where the one above didn't. It played the built program on a terminal, against a new model that also reads the screen's styles.
- **What's faded and marked.** 19,637 stockrooms of levels 2 to 5, in four sizes of window, with and without NO_COLOR. Every match, faded name, worn letter and dot was right, and so was what Enter and Tab were said to do.
- **Hints at levels 2 to 5.** In 8,059 hints, leaving out any keys either missed the order or left no win. In 3,600 attempts, each row of "From there" was the very hint given at that point, and the "!" was on the losing key's row. Whether a win was left was taken from the game, where it's proved.
- **Old rounds.** 10,000 rounds, 2,000 of each level, have the same stockroom, orders, keyboard and solution as at a468f83, where the first version ended.
- **Speed.** Through a caller that isn't committed, 37,226 hints just after one or two letters at level 5, kept in the search or cleared. None took over 0.07 s. A run of 3,000 rounds, and back again, used 14 MB.
- **The terminal.** Every control key, Esc before every ASCII byte, several terminals' codes for function keys, the keypad and the mouse, held keys, and bursts of up to 10,000 arrows. Resizing on each screen, with keys pressed while it was too small. TERM set to dumb, linux, vt100 or nothing. The comparison after spending a whole keyboard at level 5.

### For the owner to decide
Neither breaks a rule, and the two questions above still stand. Both begin in round 7 of level 1, after `a` Tab `b` Enter `mp` Enter.
1. **On a slow connection, a plain arrow can lose a round.** If Left's code arrives in two parts, 80 ms apart, it's read as Esc and a D. CAMPING closes, the D is spent, and a hint says "Lost at Esc, with 4 presses spent." Gaps of 30 ms did no harm. README.md warns of this only for Alt. Ctrl-R gets the round back at no cost in level.
2. **A starred row can leave out the losing key.** Type Esc `q` Esc `z` Esc `x` Esc, and Ctrl-G. The comparison says "Lost at Esc, with 4 presses spent.", but the row marked "!" shows just `qzx`, so there's no Esc on the screen to look for.
