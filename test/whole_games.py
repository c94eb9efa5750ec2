#!/usr/bin/env python3
# Plays whole games against the built program, $PROGRAM, a line at a time. It referees each from
# the printed text alone, keeping its own board and score.
import os
import random
import re
import subprocess

PROGRAM = os.environ["PROGRAM"]
TURN = re.compile(r"(You|The computer) (?:pull|fold)s? (\d+)(?: and (\d+))? into (\d+)\.")


def read_reply(game):
    reply = ""
    for line in game.stdout:
        if line == "Your move?\n":
            break
        reply += line
    return reply


def referee(seed, level):
    rng = random.Random(seed)
    command = [PROGRAM, "--seed", str(seed), "--level", level]
    game = subprocess.Popen(command, stdin=subprocess.PIPE, stdout=subprocess.PIPE, text=True)
    counter, yours = re.search(r"Orders([ \d]+)private (\d+)", read_reply(game)).groups()
    counter = {int(order) for order in counter.split()}
    makers, last_maker, computers = {1: None}, "The computer", None

    while not counter <= makers.keys():
        moves = [(a, b) for a in makers for b in makers if a + b <= 50 and a + b not in makers]
        print("%d+%d" % rng.choice(moves), file=game.stdin, flush=True)
        reply = read_reply(game)
        turns = list(TURN.finditer(reply))
        assert turns, reply
        for turn in turns:
            maker, first, second, size = turn[1], int(turn[2]), int(turn[3] or turn[2]), int(turn[4])
            assert maker != last_maker and not counter <= makers.keys(), reply
            assert first in makers and second in makers and first + second == size, reply
            assert size not in makers, reply
            makers[size], last_maker = maker, maker
            if reply[turn.end():].startswith("\nThat's the computer's private order"):
                assert computers is None, reply
                computers = size

    orders = counter | {int(yours), computers}
    you, computer = (
        sum(size for size in orders if makers.get(size) == maker) for maker in ["You", "The computer"]
    )
    if you > computer:
        verdict = f"You win, by {you} coins to {computer}!"
    elif you < computer:
        verdict = f"The computer wins, by {computer} coins to {you}."
    else:
        verdict = f"It's a draw, at {you} coins each."
    assert reply.splitlines()[-1] == verdict, reply
    assert game.wait() == 0


for level in ["apprentice", "cook", "master"]:
    for seed in range(40):
        referee(seed, level)

# A huge line is just another typo.
flood = subprocess.run([PROGRAM], input="1 " * 5_000_000 + "\n2\n", capture_output=True, text=True)
assert flood.returncode == 0 and "You pull 1 into 2." in flood.stdout, flood.stderr
