# Pull, Fold and Serve

A number-building duel for the terminal. You and the computer share a board of noodle bundles, which begins with a single strand. On your turn, pull a size to double it, or fold two together to add them. No size is made twice, and none goes over 50.

Eight orders wait on the counter, and whoever makes one's exact number earns a coin a strand. Each size that you make is your rival's to use too, so a small order can be bait for a large one. You each have a private order as well. The computer guesses yours from the sizes that you make, says its hunches aloud, and takes the order if it gets there first. When the counter is empty, the richer player wins. The program then names your worst slip at the counter, and stays, so that you can take back some rounds and try again.

## Playing

    stet build
    tmp/main                            # a fresh game against the cook
    tmp/main --level master --seed 7    # the levels are apprentice, cook and master

| Type | To |
|-|-|
| `4+2` or `fold 4 2` | add two sizes |
| `4+4` or `pull 4` | double a size |
| `6` | make a size from any two that add up to it |
| `try 6` | see what that move would earn, and which orders it would leave within reach, or the result if it would close the shop |
| `plan` or `plan 23` | find a shortest way to your private order, or to any size |
| `history` | list the rounds so far, with the coins that each earned |
| `undo` or `retry 4` | take back the last round, or go back to the start of round 4 |
| `board`, `help`, `quit` | show the board, show the rules, or leave |

A size in brackets is made, and a bare one is within reach. This is game 7 against the cook, after you type `2` and then `5`:

    You fold 3 and 2 into 5.
    The computer folds 5 and 3 into 8.

      [1]  [2]  [3]   4   [5]   6    7   [8]   9   10
      11    .   13    .    .   16    .    .    .    .
       .    .    .    .    .    .    .    .    .    .
       .    .    .    .    .    .    .    .    .    .
       .    .    .    .    .    .    .    .    .    .

    Orders      14  17  25  30  35  40  41  46  private 33
    Steps away   2   2   3   3   3   3   4   4           3
    Coins       you 0, computer 0

If a move would earn you coins, `try` gives the score just after it, before the computer replies. It keeps quiet about the computer's private order, so that move pays although `try` promises nothing. This is game 19, after `2`, `3`, `5` and `try 14`:

    14 would earn you 14 coins: you 14, computer 0.
    After 14, the computer could make 18.

When the shop closes, the look back names the round in which you gave up the most at the counter, and `retry` takes you there. It counts only public orders, and follows each run of them to its end:

    The computer wins, by 174 coins to 143.
    Look at round 5: 7 was worth 9 more at the counter than 21.
    Undo, retry N, history or quit?

If its move would let the computer make your private order, it warns you. This is the end of game 300:

    Look at round 7: 6 was worth 27 more at the counter than 9.
    But after 6, the computer could make private 39.

## What's proved
These rules are proved of the game's state, and of the numbers behind each reply. Putting those numbers into words is only tested, and so is most of how a typed line is read. The proofs also leave out src/main.stet, which reads the options and your lines, and does the printing.

**The board and the orders**
- Every new size is the sum of two sizes already on the board, and none is on it twice. While the shop is open, every such sum that is new and at most 50 is accepted.
- A turn earns coins only if it makes an order's exact number. They go to the player who made it, a coin a strand.
- Every deal has one public order in each run of five sizes from 11 to 50, and two private ones from 31 up that differ from all the others.
- No turn is taken once the counter is empty, and until then there's always a legal move.
- While the shop is open, the search behind `plan` and "Steps away" finds a way to every size that isn't made yet, in any game that's dealt. The chain is made of legal moves, reaches its size, and doesn't close the shop on the way. It leaves out the computer's turns, which may spoil it.

**Your turn**
- Whenever you're asked for a move, it's your turn.
- A line that's read as a legal move makes that size. The computer then makes exactly one legal move, unless you served the last order.
- A line that's read as anything else, apart from a take-back, leaves the whole duel as it was, down to the computer's random numbers. That covers a line that isn't understood, a refused move, `try`, `plan`, `board`, `history` and `help`, and any move once the shop is closed. All that `quit` does is end the duel.
- A move's first word has to be a number, `pull` or `fold`. If a stray space breaks any word of a move in two, as in `1 3` for `13`, the line isn't understood, with `try` or without.
- Dealing, drawing the board and answering a line never crash or loop forever, given enough memory and stack, and fewer than 2^63 rounds taken back. In particular, the computer always finds a legal move, since the sizes that it considers are exactly the legal ones.

**What `try` promises** (src/forecasts.stet, src/promises.stet)
- If you try a legal move and then make it, however you type each, you're paid exactly the coins that `try` worked out. The one exception is the computer's private order, which pays although `try` counts nothing for it. The score that `try` works out is the present one, with its coins added to yours.
- `try` works out a result if your move would close the shop, and only then. Its score is then the final score. The result is a win if you have more coins, a draw if they're equal, and otherwise a loss.
- The orders that `try` finds within the computer's reach are exactly those, of the public ones and yours, that would be legal moves after yours. It finds none if the shop would close.

**Looking back, and going back** (src/history.stet, src/take_backs.stet, src/slips.stet)
- Each player's coins in the rounds behind `history` add up to that player's score.
- A line that's read as a take-back of a round in the history puts the whole duel back as it was at the start of that round, with the shop open, down to the computer's hunch and random numbers. Only the count of rounds taken back differs, and it grows by just that many. A take-back of any other round changes nothing.
- That count has no effect on the rest of the game, or on any reply but one that closes the shop.
- The look back finds your largest slip, the earliest if tied. A slip is how much more at the counter the best move was worth than yours. It skips just the rounds where you made a private order, and finds no slip only if no other round has one.
- The move that it offers is legal after `retry` of that round. No legal move is worth more at the counter, and it's the smallest if tied. It may not be the best move for winning, since its worth counts only the run of public orders that starts at once.
- The look back finds that its move needs a warning just when `try` of that move, after `retry`, would find your private order within the computer's reach.

**The last order** (src/endings.stet)
- At every level, if the computer can serve the last order and would then have more coins than you, it serves it and wins. Any coins that it got for your private order are left out of that count, since it isn't told of them.
- With the last order in reach, it makes another size only if it expects that to pay over twice as much. If that's its own private order, the order is over twice the last one. What it expects of a guess at yours is only tested, and so is that it ever does pass up the last order.

**The private orders** (src/secrets.stet)
- Until you fill your order, the computer's moves, its hunches and all that it remembers are the same whatever that order is, even if the computer has made that number. The deal and the computer's random numbers do come from one seed, and the proof doesn't say that one couldn't be worked out from the other.
- Until someone makes the computer's order or the game ends, the reply to every line is the same whatever that order is, hunches included, as long as the computer makes the same sizes. It builds toward its order, so its moves can still give that away.

You can still find out the computer's order. Make a size to see whether it pays, and `undo` it if it doesn't. Or finish the game, and then take rounds back or play it again by the number in its title.

## What's only tested
- That what's printed is right, including who won. A script referees 135 whole games through the built program. It's given the orders beforehand, and checks every turn, reward, board, distance, running score, prompt, verdict and look back, and the replies to typos, refused moves, `try`, `plan`, `history`, take-backs and lines typed after the shop closes.
- That `try` asks its proved search about the present board, and that the look back prints its warning just when one is needed.
- That `plan` answers a number outside 1 to 50 as `try` does.
- That a closing after a take-back differs only in the line that counts the rounds.
- That a line is split into the right words, and read as the command and the numbers that you meant.
- That the search's chain is a shortest one, and that `plan` and "Steps away" ask it for the right size and print its answer.
- That a space or a tab at any place in a typed move leaves it the same move, or not understood. That's tried for every move with sizes up to 50.
- How well the computer guesses, and how strong each level is.
- The options, the exit codes, and that a seed gives the same game again. One recorded game at each level checks that it's still the same after a change.
