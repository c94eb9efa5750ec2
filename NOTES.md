# Notes

## Open questions
SPEC.md is silent on these, so each has a chosen answer that the owner may want to change.

- **Should the title show the game's number?** It does, so that you can play a deal again. But the number fixes both private orders, so you can run it with `--seed` in another window, play to the end, and read the computer's order. That gets around rule 5. Showing the number only when the game ends would make that much harder.
- **Is `1 3` a move?** Yes, it's read as `1+3`, though `help` doesn't list that form. So a stray space in `13` makes 4 and uses your turn, in spite of rule 6. Asking for `+` or `fold` would stop it.
- **What if the computer makes your private number?** SPEC.md says that making the number wins the order, and also that the computer never sees your order before you fill it. So the computer gets the coins and you're told, but the computer isn't, and it goes on guessing.
- **Is there a largest bundle?** Yes, 50 strands. With no limit, either player could double forever, and nobody would have to bring an order within reach.
- **Does the computer have a private order too?** Yes, so that both sides can earn as much.
- **May the computer's hunch name its own order?** Yes. If it passed over that number, you could tell its order from the hunch that it didn't say. So a hunch uses only what you both know, though the computer does rule its own order out when it picks a move.
- **How is the duel won?** An order pays a coin a strand. The shop closes when the last public order is served, and whoever has more coins wins.

## Rules that must always hold
1. Every new size is the sum of two sizes already on the board.
2. No size is made twice.
3. An order is awarded only for its exact number, once, to whoever made it.
4. The computer never sees my private order before I fill it.
5. I'm not shown the computer's private order until someone makes it or the game ends. Its moves may hint at that order, but nothing else that's printed depends on it.
6. A typo or a refused move never costs me my turn.
7. Until the shop closes, there's always a move to make.

## Other rules
- You move first.
- The counter has one order from each run of five sizes, from 11–15 up to 46–50.
- A private order is from 31 to 50, and differs from every other order. The computer knows that much.
- A private order pays like any other, and one that's unfilled when the shop closes pays nothing.
- You're told at once if you make the computer's private order.
- A plan, and the count of steps away, never goes through the last public order, since that would close the shop.
- The computer doesn't say the same hunch twice in a row, and says none once you've filled your order.
- With the last order in reach, the computer at any level serves it, unless it expects a private order to pay over twice as much. It plays for coins, and doesn't know the score.
- Equal coins are a draw.
- The same seed, level and moves give the same game.
- An empty line shows the board. The end of the input quits, and the exit code is 0 whoever wins. It's 1 if the input can't be read, and 2 for a wrong option.
