# Reviews

## 2027-01-09, at df72f52

### What I tried
- 900 games through the built program, 300 at each level, in five styles of play with take-backs, against a referee of my own. It checked every `try`, score, verdict and look back, the coins in `history`, that plans are legal and shortest, and that a round played again reads the same. All agreed, and the slowest reply took 0.03 s.
- Odd lines: CRLF, capitals, signs, zero, huge numbers, wide digits, a no-break space, bad UTF-8, a NUL, no final newline, and a line of 100 MB. Also the edges of `plan` and `retry`, and the program's output piped into itself.
- Wrong and repeated options, the smallest and largest seeds, input that's closed or a folder, and a full output. README.md's games 7 and 19 play as shown.
- Endings steered so that the last order and the computer's private order are both in reach, which found the bug below.

### Bugs
**1. Minor: the computer passes up the last order for a private one that pays exactly twice as much.**
- Input: `tmp/main --seed 11`, and the moves `2`, `4`, `6`, `24`, `31`, `37`, `16`. Then 22 is the last order, and it's in reach. So is 44, the computer's private order.
- Right answer: the computer serves 22, and the shop closes. NOTES.md says that "with the last order in reach, the computer at any level serves it, unless it expects a private order to pay over twice as much", and 44 isn't over twice 22.
- What it did: `The computer folds 28 and 16 into 44.`, and the shop stayed open.
- It does so in about half of such positions, at every level. See also `--level apprentice --seed 254` with `2`, `5`, `13`, `39`, `34`, `16` (48 for 24), and `--level master --seed 2` with `2`, `6`, `10`, `19`, `37`, `33`, `34` (42 for 21).
- The harm is small. If you then serve the last order, the winner and the margin are the same, and only the totals differ.

### For the owner to decide
README.md or NOTES.md names each of these gaps, so I don't count them as bugs.
1. **`try` says nothing of the coins for the computer's private order,** although the ticket asks for a line whenever a move would earn coins. This is the open question in NOTES.md. With `--seed 1`, after `2`, `3`, `12` and `14`, `try 48` says only `After 48, the computer could make private 42.`, and then `48` pays you 48 coins. After `undo`, `try 48` still keeps quiet, although you've seen the order.
2. **`undo` finds the computer's private order for free,** once it's in reach. Make each size in turn, and take it back if it doesn't pay. In the game above, that finds 48. The only trace is the count of rounds taken back. So the silence of `try` hides nothing from a player who's willing to undo.
3. **The look back can offer a move that gives away your private order,** since it counts only the counter. With `--seed 300`, the moves `2`, `8`, `20`, `41`, `29`, `28`, `9`, `11` end with `Look at round 7: 6 was worth 27 more at the counter than 9.` After `retry 7` and `6`, the computer takes your private 39, which wasn't in reach before that move.

## 2027-01-09, second review, at 0ab15ea

I found no new bug. The one above is still there, and it can change who wins.

### What I tried
- 6,000 games, 2,000 at each level, in six styles of play. One style stalls, and the longest game had 46 sizes on the board. No hunch broke a rule, and the slowest reply took 0.1 s. The last order was in the computer's reach 5,065 times, and it broke the rule for that 3 times, all by the bug above.
- After each of those games, three take-backs, each followed by new moves, `try` and `plan`. The last run of moves and the history then read just as in a fresh program that was given only the moves that stood (rule 11).
- 1,500 of those games against builds of 010fda6, ba7f24a and ac17d45, the versions before each of the last three tickets. The moves, hunches, boards and scores were the same (rule 9).
- A terminal: Ctrl-D on an empty line and in the middle of one, Ctrl-C, backspace, an arrow key, a stop and a resume, a resize and a hang-up. Also input that doesn't block, and comes a byte at a time.
- Lines that resemble a move or a command, such as `try 1_3`, `try 8+5=13`, `try 15+-2`, `try undo`, a huge round number with junk after it, and the game's own words typed back. Also a byte-order mark, and a lone CR.
- 300 games with no `--seed`, each of which began the same way again by the number in its title. In 4,000 deals, the orders were evenly spread.
- 900 games of following `plan` straight to the private order. The computer took that order first in about 38% of them, at every level.

### Bugs
**1. The bug above, again: passing up the last order for exactly twice as much can cost the computer a game that it had won.** The first review found the harm small, but it only tried serving the last order next. You can fill your own private order instead.
- Input: `tmp/main --level master --seed 298`, and the moves `2`, `6`, `5`, `18`, `15`, `21`, `47`, `29`, `37`. You then have 113 coins, and the computer 110. The last order, 16, is in reach, and so is 32, the computer's private order.
- Right answer: the computer serves 16, and wins by 126 to 113. NOTES.md has it serve the last order "unless it expects a private order to pay over twice as much", and 32 isn't over twice 16.
- What it did: `The computer folds 21 and 11 into 32.` After `50`, your private order, the game ends with `You win, by 163 coins to 158!`
- The cook does it too: `--seed 553` with `2`, `3`, `5`, `15`, `43`, `21`, `40`, `47`. I had to steer for these endings.

### For the owner to decide
The three gaps above are still open. NOTES.md names this one too, so I don't count it as a bug.

4. **Even the master can pass up a sure win at the last order,** since it "plays for coins, and doesn't know the score". The rule of "over twice as much" pays off if you then serve the last order, but you may fill your private order first. With `--level master --seed 2175`, after `2`, `5`, `6`, `16`, `30`, `43` and `33`, serving 15 would win it the game by 126 to 122. It makes its private 36, you make your private `48`, and you win by 170 to 162. This decided 3 of my 6,000 games, none of them steered, and mending the bug wouldn't change it.
