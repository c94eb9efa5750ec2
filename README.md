# Pull, Fold and Serve

This is a number-building duel that you play against the computer in a terminal. The two of you share a board of noodle bundles, which begins with a single strand. You move first. On your turn, you pull a size to double it, or fold two together to add them. No size is made twice, and none goes over 50.

Eight public orders wait on the counter, one from each run of five sizes from 11 to 50. Whoever makes an order's exact number earns a coin a strand. Each size that you make is your rival's to use too, so a small order can be bait for a large one.

You each have a private order as well. It's from 31 to 50, differs from every other order, and pays whoever makes it. The computer guesses yours from the sizes that you make, says its hunches aloud, and takes the order if it gets there first.

When the last public order is served, the shop closes and the richer player wins. Equal coins are a draw. The program then looks back and names your worst slip at the counter. It stays, so that you can take back some rounds and try again.

## How to play

Build the program and start it:

    stet build
    tmp/main

That deals a fresh game against the cook. For an easier or a harder rival, add `--level apprentice` or `--level master`. The title shows the game's number, and `--seed` with that number deals it again.

| Type | To |
|-|-|
| `4+2` or `fold 4 2` | add two sizes |
| `4+4` or `pull 4` | double a size |
| `6` | make a size from any two that add up to it |
| `try 6` | get a forecast of that move, without making it |
| `plan` or `plan 23` | find a shortest way to your private order, or to any size |
| `history` | list the rounds so far, with the coins that each earned |
| `undo` or `retry 4` | take back the last round, or go back to the start of round 4 |
| `board`, `help`, `quit` | show the board, show the rules, or leave |

If the move would earn you coins, its forecast starts with those and the score just after it, before the computer replies. It then names the orders that the move would leave within reach, or the result if it would close the shop. It keeps quiet about the computer's private order, which pays all the same.

## A whole game

Start game 300 against the cook:

    tmp/main --seed 300

Type `2`, and then `8`, with Enter after each. The second reply is below. A size in brackets is made, and a bare one is within reach.

    You pull 4 into 8.
    The computer pulls 8 into 16. Served! 16 coins to the computer.

      [1]  [2]   3   [4]   5    6    .   [8]   9   10
       .   12    .    .    .  [16]  17   18    .   20
       .    .    .   24    .    .    .    .    .    .
       .   32    .    .    .    .    .    .    .    .
       .    .    .    .    .    .    .    .    .    .

    Orders      11  21  29  33  38  41  49  private 39
    Steps away   2   2   3   2   3   3   3           4
    Coins       you 0, computer 16

Type `20`, and then `try 41`, to see what serving that order would bring:

    41 would earn you 41 coins: you 41, computer 37.
    After 41, the computer could make 29 or 49.

Type `41`, `29`, `28`, `9` and `11`, each on a line of its own. The last of them closes the shop:

    You fold 9 and 2 into 11. Served! 11 coins to you.

    The last order is served, and the shop closes.
    The computer never filled its private order, which was 35.
    The computer wins, by 157 coins to 81.
    Look at round 7: 6 was worth 27 more at the counter than 9.
    But after 6, the computer could make private 39.
    Undo, retry N, history or quit?

The look back counts only public orders, so it warns you when its move would expose your private one. Type `retry 7` to play on from that round, or `quit` to leave.

## What's proved

`stet prove` shows that these rules hold in every game. The proofs are about the state of the game and the numbers behind each reply, and they start from what a line was read as. They leave out the wording of the replies, the options, the input and the printing.

- **The rules are kept.** The deal, the moves and the coins are as described above. Every legal move is accepted until the shop closes, and none after. Until then, there's always one to make.
- **You never lose a turn.** Whenever you're asked for a move, it's your turn. A legal move makes the size that it names, and the computer then makes one legal move, unless you closed the shop. Nothing else changes the game but a take-back or `quit`. A move has to start with a number, `pull` or `fold`, and it isn't understood if a stray space breaks one of its words.
- **The game never crashes or hangs** as it deals, draws the board or answers a line. That assumes enough memory and stack, and fewer than 2^63 rounds taken back.
- **There's always a plan.** While the shop is open, the search finds legal moves to any size that isn't made yet, without closing the shop on the way. It leaves out the computer's turns, which may spoil the plan.
- **A forecast comes true.** If you make the move next, its coins, score and result are right, except that the computer's private order pays more than was forecast. It finds exactly the public orders, and your own, that the computer could then make.
- **A take-back leaves no trace** but the count of rounds taken back, which only a closing can show. The coins in the history add up to the score.
- **The look back finds your largest slip,** leaving out rounds in which you made a private order. Its move is legal after `retry`, and none is worth more at the counter. It may not be the best move for winning, since only the run of public orders that starts at once is counted. The move needs a warning just when `try` would find your private order exposed.
- **The computer serves the last order if it knows that wins.** It doesn't count any coins that it got for your private order, since it isn't told of them. Otherwise it leaves that order only for one that it expects to pay over twice as much.
- **The computer doesn't see your order.** Until you fill it, the computer's moves, hunches and memory are the same whatever it is. But the deal and the computer's luck come from one seed, and the proof doesn't say that one couldn't be worked out from the other.
- **You aren't shown the computer's order.** Until it's made or the game ends, every reply is the same whatever it is, as long as the computer makes the same sizes. Its moves can still give the order away. You can also make a size to see whether it pays and then `undo`, or finish the game and then go back or deal it again.

## What's only tested

`stet test --scripts` checks the rest on examples. Among them are 135 whole games through the built program, whose every line is checked by a referee that's given the orders beforehand. These things are only tested:

- The replies put the right numbers into words, including who won. `try`, `plan` and "Steps away" ask their searches the right question, the look back prints its warning when it needs one, and a take-back changes a closing only by the line that counts the rounds.
- A line is split into the right words, and read as the command and the numbers that you meant. A space or a tab anywhere in a move leaves it the same move or not understood, which is tried for every move with sizes up to 50.
- A plan is a shortest one, and `plan` answers a number outside 1 to 50 as `try` does.
- The computer guesses well, and each level is as strong as it should be. At the last order, it values a guess at yours fairly, and it does sometimes pass that order up.
- The options and the exit codes work, and a seed gives the same game again. Recorded games at each level check that a change to the program hasn't changed them.
