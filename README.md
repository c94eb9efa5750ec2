# Pull, Fold and Serve

A number-building duel for the terminal. You and the computer share a board of noodle bundles, which begins with a single strand. On your turn, pull a size to double it, or fold two together to add them. No size is made twice, and none goes over 50.

Eight orders wait on the counter, and whoever makes one's exact number earns a coin a strand. Each size that you make is your rival's to use too, so a small order can be bait for a large one. You each have a private order as well. The computer guesses yours from the sizes that you make, says its hunches aloud, and takes the order if it gets there first. When the counter is empty, the richer player wins.

## Playing

    stet build
    tmp/main                            # a fresh game against the cook
    tmp/main --level master --seed 7    # the levels are apprentice, cook and master

| Type | To |
|-|-|
| `4+2` or `fold 4 2` | add two sizes |
| `4+4` or `pull 4` | double a size |
| `6` | make a size from any two that add up to it |
| `try 6` | see which orders that move would leave within reach |
| `plan` or `plan 23` | find a shortest way to your private order, or to any size |
| `board`, `help`, `quit` | show the board, show the rules, or leave |

A size in brackets is made, and a bare one is within reach. This is game 7 against the cook, after you type `2` and then `5`:

    You fold 3 and 2 into 5.
    The computer folds 5 and 3 into 8.

      [1]  [2]  [3]   4   [5]   6    7   [8]   9   10
      11    .   13    .    .   16    .    .    .    .
       .    .    .    .    .    .    .    .    .    .
       .    .    .    .    .    .    .    .    .    .
       .    .    .    .    .    .    .    .    .    .

    Orders      14  17  25  30  35  40  41  46  private 33
    Steps away   2   2   3   3   3   3   4   4           3
    Coins       you 0, computer 0

## What's proved
- Every new size is the sum of two sizes already on the board, and none is made twice. Every such sum that is new and at most 50 is accepted.
- A turn earns coins only if it makes an order's exact number. They go to the player who made it, a coin a strand.
- Until you fill your private order, the view of the game that the computer is given is the same whatever that order is, even if the computer has made that number.
- Until someone makes the computer's private order or the game ends, your view is the same whatever that order is.
- A move that's refused leaves the game as it was, so it's still your turn.
- No turn is taken once the counter is empty, and until then there's always a legal move.

## What's only tested
- That the computer's moves and hunches come from its view alone, and the printed text from yours. Twin games that differ only in your order get the same moves from the computer.
- Reading commands, so that a typo costs no turn, and all that's printed, including who won. A script referees 120 whole games from the text.
- The deal, the shortest chains, the guessing, and how strong each level is.

That the computer's move is legal is checked on every turn, by the same code as yours.
