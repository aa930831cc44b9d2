"""The loop of the drawn scripts. To try other runs of one, pass their seeds as its arguments."""
import random
import sys


def run_each_seed(run, count):
    for seed in map(int, sys.argv[1:] or range(count)):
        print(f"seed {seed}:", end=" ", flush=True)
        run(seed, random.Random(seed))
