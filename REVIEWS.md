# Reviews

## 2027-01-08, at 2799436: no bug found

### What was tried
The built program was played on an 80 by 24 terminal, and its screens were checked against a model written for this review.
- **Hints and the comparison.** 2,360 clumsy attempts, at every level. Each hint fetched its order, each "From there" won, and nothing was cut off. On the 637 that were unfinished at level 1, a separate solver agreed on whether a win was left, and that none was left after the losing key. It found no key that a hint could leave out, in hints of up to 9 keys.
- **Going back and on.** 6,480 moves of winning, giving up, hints, the help, Ctrl-R, Ctrl-P and Space, also across round 4294967295. The number, level, marks and next level were right after each, and every round came back as it was dealt.
- **Speed.** Through a caller that isn't committed, 30,000 rounds of level 5, with four positions in each. No deal took over 0.2 s, and no hint over 0.15 s. 20,000 Backspaces and then a hint took 3 s in all.
- **Edges.** A whole keyboard in one search, a hint of 27 keys, windows from 1 by 1 to 200 by 60, pastes, other alphabets, broken UTF-8, Esc with other keys, Ctrl-Z, signals, a hangup, no terminal, piping it into itself and bad arguments.

### For the owner to decide
Neither breaks a rule.
1. **A stray Alt can lose a round.** README.md gives this limit, and a ticket settled it for letters, but not for arrows. In round 7 of level 1, type `a` Tab `b` Enter `mp` Enter, and then Alt-Left as some terminals send it (Esc, and then the arrow). The screen says only "The arrow keys died years ago.", but CAMPING has closed, and a hint says "Lost at Esc, with 4 presses spent." Alt-Q does the same, and spends the Q. Ctrl-R gets the round back at no cost in level.
2. **A hint erases a search one letter at a time, where one Esc would do.** In the list of everything of round 10 of level 1, type `qzxjvyfgwkbuhmdpcnlrsion`, and Ctrl-T twice. It shows 24 Backspaces and then `ta` Enter, and "From there" does too. None of them could be left out, but Esc `ta` Enter is the same move, and is easier to read.
