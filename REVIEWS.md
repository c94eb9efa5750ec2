# Reviews

## 2027-01-09, at df72f52

### What I tried
- 900 games through the built program, 300 at each level, in five styles of play with take-backs, against a referee of my own. It checked every `try`, score, verdict and look back, the coins in `history`, that plans are legal and shortest, and that a round played again reads the same. All agreed, and the slowest reply took 0.03 s.
- Odd lines: CRLF, capitals, signs, zero, huge numbers, wide digits, a no-break space, bad UTF-8, a NUL, no final newline, and a line of 100 MB. Also the edges of `plan` and `retry`, and the program's output piped into itself.
- Wrong and repeated options, the smallest and largest seeds, input that's closed or a folder, and a full output. README.md's games 7 and 19 play as shown.
- Endings steered so that the last order and the computer's private order are both in reach, which found the bug below.

### Bugs
**1. Minor: the computer passes up the last order for a private one that pays exactly twice as much.**
- Input: `tmp/main --seed 11`, and the moves `2`, `4`, `6`, `24`, `31`, `37`, `16`. Then 22 is the last order, and it's in reach. So is 44, the computer's private order.
- Right answer: the computer serves 22, and the shop closes. NOTES.md says that "with the last order in reach, the computer at any level serves it, unless it expects a private order to pay over twice as much", and 44 isn't over twice 22.
- What it did: `The computer folds 28 and 16 into 44.`, and the shop stayed open.
- It does so in about half of such positions, at every level. See also `--level apprentice --seed 254` with `2`, `5`, `13`, `39`, `34`, `16` (48 for 24), and `--level master --seed 2` with `2`, `6`, `10`, `19`, `37`, `33`, `34` (42 for 21).
- The harm is small. If you then serve the last order, the winner and the margin are the same, and only the totals differ.

### For the owner to decide
README.md or NOTES.md names each of these gaps, so I don't count them as bugs.
1. **`try` says nothing of the coins for the computer's private order,** although the ticket asks for a line whenever a move would earn coins. This is the open question in NOTES.md. With `--seed 1`, after `2`, `3`, `12` and `14`, `try 48` says only `After 48, the computer could make private 42.`, and then `48` pays you 48 coins. After `undo`, `try 48` still keeps quiet, although you've seen the order.
2. **`undo` finds the computer's private order for free,** once it's in reach. Make each size in turn, and take it back if it doesn't pay. In the game above, that finds 48. The only trace is the count of rounds taken back. So the silence of `try` hides nothing from a player who's willing to undo.
3. **The look back can offer a move that gives away your private order,** since it counts only the counter. With `--seed 300`, the moves `2`, `8`, `20`, `41`, `29`, `28`, `9`, `11` end with `Look at round 7: 6 was worth 27 more at the counter than 9.` After `retry 7` and `6`, the computer takes your private 39, which wasn't in reach before that move.
