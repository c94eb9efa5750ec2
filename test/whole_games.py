#!/usr/bin/env python3
# Plays whole games against the built program, $PROGRAM, a line at a time. The referee keeps its own
# board and score, and works out every line that should be printed. It takes the orders from
# deals.txt, so all that it learns from the output is the computer's moves and hunches.
import collections
import copy
import functools
import os
import pathlib
import random
import re
import subprocess
from subprocess import PIPE

PROGRAM = os.environ["PROGRAM"]
DEALS = pathlib.Path(__file__).with_name("deals.txt")
COMPUTERS_TURN = re.compile(r"The computer (?:pulls|folds) (\d+)(?: and (\d+))? into ")
HUNCH = re.compile(r'It eyes your bundles\. "Building toward (\d+), are we\?"')
NOT_UNDERSTOOD = "Type a sum such as 1+1, a size such as 2, or help."
CLOSED_PROMPT = "Undo, retry N, history or quit?"
YOU, COMPUTER = "you", "the computer"

# Counts each kind of line, to show at the end that the games reached them all.
seen = collections.Counter()


def in_reach(made):
    return {a + b for a in made for b in made if a + b <= 50} - made


def can_make_within(made, counter, steps, target, above=0):
    if target in made:
        return True
    if made.issuperset(counter):
        return False
    if steps == 0 or max(size for size in made if size < target) << steps < target:
        return False
    rising = (size for size in in_reach(made) if above < size <= target)
    return any(can_make_within(made | {size}, counter, steps - 1, target, size) for size in rising)


@functools.cache
def steps_to(made, counter, target):
    return next(steps for steps in range(50) if can_make_within(made, counter, steps, target))


@functools.cache
def worth(made, counter, size):
    after = made | {size}
    waiting = [order for order in counter if order not in after]
    exposed = [order for order in waiting if any(order - part in after for part in after)]
    replies = [worth(after, counter, order) for order in exposed]
    return (size if size in counter else 0) - max([0, *replies])


class Referee:
    def __init__(self, counter, yours, computers):
        self.counter, self.yours, self.computers = counter, yours, computers
        self.made = frozenset([1])
        self.coins = {YOU: 0, COMPUTER: 0}
        self.last_hunch, self.have_you_filled_yours = None, False
        self.history, self.slips, self.taken_back = [], [], 0

    def is_over(self):
        return self.made.issuperset(self.counter)

    def waiting(self):
        return [order for order in self.counter + [self.yours] if order not in self.made]

    def steps_to(self, target):
        return steps_to(self.made, tuple(self.counter), target)

    def label(self, order):
        return f"private {order}" if order == self.yours else str(order)

    def turn(self, maker, first, second):
        size = first + second
        assert first in self.made and second in self.made and size in in_reach(self.made)
        self.made |= {size}

        who, verb_ending = ("You", "") if maker == YOU else ("The computer", "s")
        if first == second:
            line = f"{who} pull{verb_ending} {first} into {size}."
        else:
            line = f"{who} fold{verb_ending} {first} and {second} into {size}."

        pay = f"{size} coins to {maker}."
        if size in self.counter:
            kind, lines = "public", [f"{line} Served! {pay}"]
        elif size == self.computers:
            kind, lines = "computer's", [line, f"That's the computer's private order! {pay}"]
        elif size == self.yours and maker == YOU:
            kind, lines = "yours", [line, f"That's your private order! {pay}"]
            self.have_you_filled_yours = True
        elif size == self.yours:
            kind, lines = "yours", [line, f"That was your private order! {pay} It isn't told."]
        else:
            return [line]

        seen[kind, maker] += 1
        self.coins[maker] += size
        return lines

    def hunch(self, order):
        assert 31 <= order <= 50 and order not in self.counter and order not in self.made
        assert order != self.last_hunch and not self.have_you_filled_yours
        self.last_hunch = order
        seen["hunch"] += 1
        return [f'It eyes your bundles. "Building toward {order}, are we?"']

    def status(self):
        reach = in_reach(self.made)
        cells = [
            f"[{size}]" if size in self.made else f"{size} " if size in reach else ". "
            for size in range(1, 51)
        ]
        rows = [cells[at:at + 10] for at in range(0, 50, 10)]
        grid = ["".join(cell.rjust(5) for cell in row).rstrip() for row in rows]

        orders, steps = "Orders    ", "Steps away"
        for order in self.waiting():
            orders += "  " + self.label(order)
            steps += "  " + str(self.steps_to(order)).rjust(len(self.label(order)))
        coins = f"Coins       you {self.coins[YOU]}, computer {self.coins[COMPUTER]}"
        return grid + ["", orders, steps, coins]

    def closing(self):
        lines = ["The last order is served, and the shop closes."]
        if self.computers not in self.made:
            seen["unfilled"] += 1
            lines += [f"The computer never filled its private order, which was {self.computers}."]

        you, computer = self.coins[YOU], self.coins[COMPUTER]
        if you > computer:
            seen["win"] += 1
            return lines + [f"You win, by {you} coins to {computer}!"]
        if you < computer:
            seen["loss"] += 1
            return lines + [f"The computer wins, by {computer} coins to {you}."]
        return lines + [f"It's a draw, at {you} coins each."]

    def worths(self):
        return {size: worth(self.made, tuple(self.counter), size) for size in in_reach(self.made)}

    # Notes how much better than `size` you could do in this round.
    def judge(self, size):
        if size not in (self.yours, self.computers):
            worths = self.worths()
            best = max(sorted(worths), key=worths.get)
            after = self.made | {best}
            is_risky = self.yours in in_reach(after) and not after.issuperset(self.counter)
            margin = worths[best] - worths[size]
            self.slips.append((margin, len(self.history) + 1, best, size, is_risky))

    def look_back(self):
        margin, number, best, size, is_risky = max(self.slips, key=lambda slip: slip[0])
        count = [f"Rounds taken back: {self.taken_back}."] if self.taken_back else []
        if margin == 0:
            seen["no slip"] += 1
            return count + ["You made no slip at the counter."]
        seen["risky advice" if is_risky else "slip"] += 1
        advice = f"{best} was worth {margin} more at the counter than {size}"
        warning = f"But after {best}, the computer could make private {self.yours}."
        return count + [f"Look at round {number}: {advice}."] + ([warning] if is_risky else [])

    # Why you can't make `size`, or none if you can.
    def refusal(self, size):
        if size > 50:
            return [f"{size} is too thick to lift. The largest bundle is 50."]
        if size in self.made:
            return [f"{size} has been made already."]
        if size not in in_reach(self.made):
            return [f"No two sizes on the board add up to {size}."]
        return None

    # The computer's order would pay too, but `try` mustn't give it away.
    def forecast(self, size):
        if size == self.computers:
            seen["secret try"] += 1
        if size not in self.waiting():
            return self.outlook(size)

        seen["private try" if size == self.yours else "public try"] += 1
        score = f"you {self.coins[YOU] + size}, computer {self.coins[COMPUTER]}"
        return [f"{size} would earn you {size} coins: {score}.", *self.outlook(size)]

    def outlook(self, size):
        if self.made.union([size]).issuperset(self.counter):
            lead = self.coins[YOU] + size - self.coins[COMPUTER]
            if lead == 0:
                return [f"After {size}, the shop would close, and it would be a draw."]
            result = "you would win" if lead > 0 else "you would lose"
            seen[result] += 1
            return [f"After {size}, the shop would close, and {result}."]

        reach = in_reach(self.made | {size})
        exposed = " or ".join(self.label(order) for order in self.waiting() if order in reach)
        if exposed:
            return [f"After {size}, the computer could make {exposed}."]
        return [f"After {size}, no order that you know of is within reach."]

    # Any shortest chain will do, so this plays out the one that `reply` has.
    def plan(self, target, reply):
        if target in self.made:
            return self.refusal(target)

        made, chain = self.made, reply[0].partition(": ")[2].removesuffix(".")
        for size in map(int, chain.split(", ")):
            assert size in in_reach(made) and not made.issuperset(self.counter), reply
            made |= {size}
        steps = self.steps_to(target)
        assert target in made and len(made) == len(self.made) + steps, reply
        return [f"{target} takes {steps} step{'' if steps == 1 else 's'}: {chain}."]

    # The lines that should answer your move, given the move and the hunch that `reply` has.
    def round(self, first, second, reply):
        before = dict(self.coins)

        def entry(maker, size):
            coins = self.coins[maker] - before[maker]
            return f"{size} (+{coins})" if coins else str(size)

        self.judge(first + second)
        lines = self.turn(YOU, first, second)
        self.history.append(f"Round {len(self.history) + 1}: you {entry(YOU, first + second)}")
        if not self.is_over():
            turn = COMPUTERS_TURN.match(reply[len(lines)])
            assert turn, reply
            parts = int(turn[1]), int(turn[2] or turn[1])
            lines += self.turn(COMPUTER, *parts)
            self.history[-1] += f", computer {entry(COMPUTER, sum(parts))}"
        if not self.is_over() and (hunch := HUNCH.match(reply[len(lines)])):
            lines += self.hunch(int(hunch[1]))
        if self.is_over():
            return lines + ["", *self.closing(), *self.look_back(), CLOSED_PROMPT]
        return lines + ["", *self.status()]


# Reads as far as the next prompt. One that isn't the usual prompt counts as part of the reply.
def read_reply(game):
    lines = []
    for line in game.stdout:
        if line == "Your move?\n":
            break
        lines.append(line.removesuffix("\n"))
        if lines[-1] == CLOSED_PROMPT:
            break
    return lines


def ask(game, line):
    print(line, file=game.stdin, flush=True)
    return read_reply(game)


def expect_lines(reply, expected):
    assert reply == expected, "\n".join(["expected:", *expected, "got:", *reply])


# Half the time you take an order that's in reach, and otherwise any move.
def choose_move(referee, rng):
    sizes = in_reach(referee.made)
    if rng.random() < 0.5:
        sizes = sizes.intersection(referee.waiting()) or sizes
    made = sorted(referee.made)
    return rng.choice([(a, b) for a in made for b in made if a + b in sizes])


# Any of the moves that are worth the most at the counter, so that there's no slip.
def choose_best_move(referee, rng):
    worths = referee.worths()
    sizes = {size for size in worths if worths[size] == max(worths.values())}
    made = sorted(referee.made)
    return rng.choice([(a, b) for a in made for b in made if a + b in sizes])


# Types one of each kind of line that should cost no turn.
def dawdle(game, referee, rng):
    size, target = rng.randint(-1, 55), rng.randint(1, 50)
    expect_lines(ask(game, f"try {size}"), referee.refusal(size) or referee.forecast(size))
    if referee.refusal(size):
        expect_lines(ask(game, str(size)), referee.refusal(size))
    if not 1 <= size <= 50:
        expect_lines(ask(game, f"plan {size}"), referee.refusal(size))
    if size not in referee.made:
        expect_lines(ask(game, f"fold 1 {size}"), [f"{size} isn't on the board."])
    elif referee.refusal(2 * size):
        expect_lines(ask(game, f"pull {size}"), referee.refusal(2 * size))

    for line, goal in [("plan", referee.yours), (f"plan {target}", target)]:
        reply = ask(game, line)
        expect_lines(reply, referee.plan(goal, reply))

    typo = rng.choice(["1+", "1+1+1", "pull", "try", "plan five", "noodle 2", "retry", "undo 2"])
    expect_lines(ask(game, typo), [NOT_UNDERSTOOD])
    expect_lines(ask(game, rng.choice(["", "board"])), referee.status())
    expect_lines(ask(game, "history"), referee.history or ["No rounds yet."])
    number = rng.choice([-1, 0, len(referee.history) + 1, 10**30])
    expect_lines(ask(game, f"retry {number}"), [f"You haven't played round {number}."])
    if not referee.history:
        expect_lines(ask(game, "undo"), ["There's nothing to take back."])


# Types lines that should leave the shop closed.
def linger(game, referee):
    for line in ["", "board", "plan", "retry", "noodle", *in_reach(referee.made)]:
        expect_lines(ask(game, line), ["The shop is closed.", CLOSED_PROMPT])
    expect_lines(ask(game, "history"), [*referee.history, CLOSED_PROMPT])


# Takes back one round or several. `starts` has the referee as it was at the start of each round.
def take_back(game, current, starts, rng):
    number = rng.choice([len(starts), rng.randint(1, len(starts))])
    line = rng.choice(["undo", f"retry {number}"]) if number == len(starts) else f"retry {number}"
    seen[line.split()[0]] += 1
    referee = starts[number - 1]
    referee.taken_back = current.taken_back + len(starts[number - 1:])
    del starts[number - 1:]
    expect_lines(ask(game, line), [f"Back to round {number}.", "", *referee.status()])
    return referee


def play(seed, level, referee, choose):
    rng = random.Random(seed)
    command = [PROGRAM, "--seed", str(seed), "--level", level]
    with subprocess.Popen(command, stdin=PIPE, stdout=PIPE, text=True) as game:
        title = f"Pull, Fold and Serve: game {seed}, against the {level}"
        opening = read_reply(game)
        expect_lines(opening, [title, "", *ask(game, "help"), "", *referee.status()])

        starts = []
        while not referee.is_over():
            if starts and rng.random() < 0.1:
                referee = take_back(game, referee, starts, rng)
            dawdle(game, referee, rng)
            starts.append(copy.deepcopy(referee))
            first, second = choose(referee, rng)
            expect_lines(ask(game, f"try {first}+{second}"), referee.forecast(first + second))
            for typo in [f"{first} {second}", f"try {first} {second}"]:
                expect_lines(ask(game, typo), [NOT_UNDERSTOOD])
            reply = ask(game, rng.choice(["{}+{}", "{} + {}", "fold {} {}"]).format(first, second))
            expect_lines(reply, referee.round(first, second, reply))
            if referee.is_over():
                linger(game, referee)
                if rng.random() < 0.4:
                    seen["reopening"] += 1
                    referee = take_back(game, referee, starts, rng)

        expect_lines(ask(game, "quit"), ["You hang up your apron. Come again!"])

    assert game.returncode == 0


for level in ["apprentice", "cook", "master"]:
    for deal in DEALS.read_text().splitlines()[1:]:
        seed, *counter, yours, computers = map(int, deal.split())
        play(seed, level, Referee(counter, yours, computers), choose_move)
        if seed < 5:
            play(seed, level, Referee(counter, yours, computers), choose_best_move)

rewards = {(kind, maker) for kind in ["public", "yours", "computer's"] for maker in [YOU, COMPUTER]}
endings = {"unfilled", "win", "loss", "slip", "no slip", "risky advice"}
take_backs = {"undo", "retry", "reopening"}
tries = {"public try", "private try", "secret try", "you would win", "you would lose"}
assert seen.keys() == rewards | endings | take_backs | tries | {"hunch"}, seen
