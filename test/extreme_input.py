#!/usr/bin/env python3
# Gives the built program, $PROGRAM, huge lines, very long runs of lines, and input that can't be
# read.
import os
import subprocess

PROGRAM = os.environ["PROGRAM"]
NOT_UNDERSTOOD = "Type a sum such as 1+1, a size such as 2, or help."
HUGE_NUMBER = "9" * 5_000_000


# Returns what the program printed, once it has ended well.
def run(lines, *options):
    typed = "".join(f"{line}\n" for line in lines)
    ended = subprocess.run([PROGRAM, *options], input=typed, capture_output=True, text=True)
    assert ended.returncode == 0, ended.stderr
    return ended.stdout


def a_huge_line_is_just_another_typo():
    assert "You pull 1 into 2." in run(["1 " * 5_000_000, 2])


def take_backs_have_no_limit_that_you_could_reach():
    moves = [2, 3, 5, 14, 21, 39, 24, 15, 35]
    printed = run([f"retry {HUGE_NUMBER}", *moves, *[34, "undo"] * 10_000, 34], "--seed", "19")
    assert f"\nYou haven't played round {HUGE_NUMBER}.\n" in printed
    assert "\nRounds taken back: 10000.\n" in printed


def neither_plan_nor_try_understands_a_huge_number():
    lines = [f"{word} {sign}{HUGE_NUMBER}" for sign in ["", "-"] for word in ["plan", "try"]]
    assert run(lines).count(f"\n{NOT_UNDERSTOOD}\n") == 4


def a_forecast_holds_however_long_or_often_you_try():
    moves = [2, 3, 5, 10, 20, 26, 38, 45, 35]
    printed = run([*moves, f"try{' ' * 5_000_000}15", *["try 15"] * 10_000, 15], "--seed", "16")
    coins = "15 would earn you 15 coins: you 159, computer 159."
    result = "After 15, the shop would close, and it would be a draw."
    assert printed.count(f"\n{coins}\n{result}\n") == 10_001
    assert "\nIt's a draw, at 159 coins each.\n" in printed


def unreadable_input_is_an_error_and_not_a_reason_to_ask_forever():
    folder = os.open(".", os.O_RDONLY)
    ended = subprocess.run([PROGRAM], stdin=folder, capture_output=True, text=True, timeout=60)
    assert ended.returncode == 1 and ended.stderr.startswith("noodles: "), ended


a_huge_line_is_just_another_typo()
take_backs_have_no_limit_that_you_could_reach()
neither_plan_nor_try_understands_a_huge_number()
a_forecast_holds_however_long_or_often_you_try()
unreadable_input_is_an_error_and_not_a_reason_to_ask_forever()
