# Notes

## Rules that must always hold
1. Every new size is the sum of two sizes already on the board.
2. No size is made twice.
3. An order is awarded only for its exact number, once, to whoever made it.
4. The computer never sees my private order before I fill it.
5. I'm not shown the computer's private order until someone makes it or the game ends. Its moves may hint at that order, but nothing else that's printed depends on it. This is about what one game prints, since someone who plays a deal again knows it already.
6. A typo or a refused move never costs me my turn.
7. Until the shop closes, there's always a move to make.
8. While the shop is open, `plan` finds a way to any size up to 50 that isn't made yet.
9. The same seed, level and moves give the same game, from one version to the next.
10. A stray space, anywhere in a move, never turns it into a different move.

## Other rules
- The title shows the game's number, so that you can play a deal again.
- You move first.
- The largest bundle is 50 strands.
- An order pays a coin a strand. The shop closes when the last public order is served, and the richer player wins.
- The counter has one order from each run of five sizes, from 11–15 up to 46–50.
- The computer has a private order too.
- A private order is from 31 to 50, and differs from every other order. The computer knows that much.
- A private order pays like any other, and one that's unfilled when the shop closes pays nothing.
- You're told at once if you make the computer's private order.
- If the computer makes your private order, it gets the coins and you're told. The computer isn't, and it goes on guessing.
- A plan, and the count of steps away, never goes through the last public order, since that would close the shop.
- A hunch may name the computer's own order, since it uses only what you both know. The computer does rule that order out when it picks a move.
- The computer doesn't say the same hunch twice in a row, and says none once you've filled your order.
- With the last order in reach, the computer at any level serves it, unless it expects a private order to pay over twice as much. It plays for coins, and doesn't know the score.
- A sum needs its `+` or the word `fold`. Two numbers with only blank space between them aren't understood, with `try` or without.
- Equal coins are a draw.
- An empty line shows the board. The end of the input quits, and the exit code is 0 whoever wins. It's 1 if the input can't be read, and 2 for a wrong option.
