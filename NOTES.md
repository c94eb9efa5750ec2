# Notes

## Rules that must always hold
1. Every new size is the sum of two sizes already on the board.
2. No size is made twice, unless it was taken back in between.
3. An order is awarded only for its exact number, once, to whoever made it. If that round is taken back, the coins come off the score and the order waits again.
4. The computer never sees my private order before I fill it, even when it has taken it. If I take that round back, it forgets the order.
5. I'm not shown the computer's private order until someone makes it or the game ends. Its moves may hint at that order, but nothing else that's printed depends on it. This is about what one game prints, since someone who plays a deal again, or takes back the round that showed it, knows it already.
6. A typo or a refused move never costs me my turn.
7. Until the shop closes, there's always a move to make.
8. While the shop is open, `plan` finds a way to any size up to 50 that isn't made yet.
9. The same seed, level and moves give the same game, from one version to the next. The one exception is an ending in which an older version broke rule 16.
10. A stray space, anywhere in a move, never turns it into a different move.
11. After a take-back, every reply is just what it would be if those rounds had never been played, apart from the line that counts them.
12. The coins in the history add up to the score.
13. The move that the look back offers is legal after `retry` of that round, and no legal move there is worth more.
14. Coins that `try` promises are paid if I make that move next, and a result that it gives is the verdict that I then get.
15. `try` costs no turn, and changes nothing in the game.
16. With the last order in its reach, the computer never passes up a win that it knows of, nor that order for one that it expects to pay twice as much or less.
17. The look back warns me exactly when `try` of its move, after `retry` of its round, would say that the computer could make my private order.

## Other rules
- The title shows the game's number, so that you can play a deal again.
- You move first.
- The largest bundle is 50 strands.
- An order pays a coin a strand. The shop closes when the last public order is served, and the richer player wins.
- The counter has one order from each run of five sizes, from 11–15 up to 46–50.
- The computer has a private order too.
- A private order is from 31 to 50, and differs from every other order. The computer knows that much.
- A private order pays like any other, and one that's unfilled when the shop closes pays nothing.
- You're told at once if you make the computer's private order.
- If the computer makes your private order, it gets the coins and you're told. The computer isn't, and it goes on guessing.
- For a whole number outside 1 to 50, `plan` gives the reply that `try` does. Neither understands a number that doesn't fit in 64 bits.
- A plan, and the count of steps away, never goes through the last public order, since that would close the shop.
- A hunch may name the computer's own order, since it uses only what you both know. The computer does rule that order out when it picks a move.
- The computer doesn't say the same hunch twice in a row, and says none once you've filled your order.
- With the last order in reach, the computer at any level serves it if that would leave it with more coins than you. A draw isn't enough. It goes by all of your coins, and all of its own but any that it got for your private order.
- Where serving the last order wouldn't win, the computer still serves it, unless it expects a private order to pay over twice as much. If that's over by less than half a coin, as a guess at your order can be, the seed decides.
- A sum needs its `+` or the word `fold`. Two numbers with only blank space between them aren't understood, with `try` or without.
- Equal coins are a draw.
- If a move would fill an order on the counter or your private order, `try` first prints a line with the coins, and the score just after that move, before the computer replies. It has no such line for the computer's private order, even if you saw that order before a take-back.
- If a move would close the shop, `try` says whether you would win, lose or draw, by that score.
- A round is your move and the computer's reply, if any. Rounds count from 1.
- `history` costs no turn. A size that paid, for a public or a private order, has its coins in brackets. Rounds that were taken back aren't listed.
- A take-back names the round that you're about to play, and shows the board.
- `undo` with no rounds changes nothing, and nor does `retry` with a whole number that isn't in the history, even a negative or a huge one. That includes the round that you're about to play. `retry` alone and `undo 2` aren't understood.
- After each verdict comes the total of rounds taken back since the program started, if there were any, and then your worst slip among the rounds in the history.
- A move's worth is the coins that it earns at the counter, less the rival's best reply. That is the greatest worth among the public orders then within reach, or 0 if none is worth more than 0. Private orders count for nothing.
- A round's slip is the greatest worth among your legal moves, less the worth of the move that you made. A round in which your move made either private order is skipped. The look back names the largest slip above 0, the earliest if tied, and its best move, the smallest if tied.
- If that move would leave the shop open, and your private order unmade and within reach, a second line says so, even if your own move did that too.
- After the shop closes the program stays. Only `undo`, `retry N`, `history`, `help`, `?`, `quit` and `q` work, and every other line, even an empty one, gets `The shop is closed.` A take-back reopens the shop.
- While the shop is open, an empty line shows the board. The end of the input quits, and the exit code is 0 whoever wins. It's 1 if the input can't be read, and 2 for a wrong option.
