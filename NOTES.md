# Notes

## Rules that must always hold
1. Every new size is the sum of two sizes already on the board. None is made twice, unless it was taken back in between.
2. An order is awarded only for its exact number, once, to whoever made it. If that round is taken back, the coins come off the score and the order waits again.
3. The computer never sees your private order before you fill it, even when it has taken it. If you take that round back, it forgets the order.
4. You aren't shown the computer's private order until someone makes it or the game ends. Its moves may hint at that order, but nothing else that's printed depends on it. This is about what one game prints, since someone who plays a deal again, or takes back the round that showed it, knows it already.
5. A typo, a refused move, `try` and `history` cost no turn, and change nothing in the game.
6. A stray space, anywhere in a move, never turns it into a different move. So a sum needs its `+` or the word `fold`, with `try` or without.
7. Until the shop closes, there's always a move to make.
8. While the shop is open, `plan` finds a way to any size up to 50 that isn't made yet. Neither a plan nor the count of steps away goes through the last public order, since that would close the shop.
9. Coins that `try` forecasts are paid if you make that move next, and a result that it gives is the verdict that you then get.
10. After a take-back, every reply is just what it would be if those rounds had never been played, apart from the line that counts them.
11. The coins in the history add up to the score.
12. The move that the look back offers is legal after `retry` of that round, and no legal move there is worth more.
13. The look back warns you exactly when `try` of its move, after `retry` of its round, would say that the computer could make your private order. That's when the move would leave the shop open, and your order unmade and within reach, even if your own move did that too.
14. With the last order in its reach, the computer at any level serves it if it knows that it would then have more coins than you. It goes by all of your coins, and all of its own but any that it got for your private order. Otherwise, even at a draw, it serves it unless it expects a private order to pay over twice as much. If that's over by less than half a coin, as a guess at your order can be, the seed decides.
15. The same seed, level and moves give the same game, from one version to the next. The one exception is an ending in which an older version broke rule 14.

## Other rules

### Private orders and hunches
- The computer knows the range of the private orders, and that each differs from every other order.
- A private order that's unfilled when the shop closes pays nothing.
- You're told at once if you make the computer's private order, or if it makes yours. It isn't told that it has made yours, and it goes on guessing.
- A hunch may name the computer's own order, since it uses only what you both know. The computer does rule that order out when it picks a move.
- The computer doesn't say the same hunch twice in a row, and says none once you've filled your order.

### `try` and `plan`
- `try` forecasts no coins for the computer's private order even if you saw that order before a take-back.
- For a whole number outside 1 to 50, `plan` gives the reply that `try` does. Neither understands a number that doesn't fit in 64 bits.

### History and take-backs
- A round is your move and the computer's reply, if any. Rounds count from 1.
- In `history`, a size that paid, for a public or a private order, has its coins in brackets. Rounds that were taken back aren't listed.
- A take-back names the round that you're about to play, and shows the board.
- `undo` with no rounds changes nothing, and nor does `retry` with a whole number that isn't in the history, even a negative or a huge one. That includes the round that you're about to play. `retry` alone and `undo 2` aren't understood.

### The look back
- After each verdict comes the total of rounds taken back since the program started, if there were any, and then your worst slip among the rounds in the history.
- A move's worth is the coins that it earns at the counter, less the rival's best reply. That is the greatest worth among the public orders then within reach, or 0 if none is worth more than 0. Private orders count for nothing.
- A round's slip is the greatest worth among your legal moves, less the worth of the move that you made. A round in which your move made either private order is skipped. The look back names the largest slip above 0, the earliest if tied, and its best move, the smallest if tied.

### The program
- While the shop is open, an empty line shows the board.
- After the shop closes, only `undo`, `retry N`, `history`, `help`, `?`, `quit` and `q` work. Every other line, even an empty one, gets `The shop is closed.` A take-back reopens the shop.
- The end of the input quits, and the exit code is 0 whoever wins. It's 1 if the input can't be read, and 2 for a wrong option.
