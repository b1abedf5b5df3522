"""Runs the built program, $PROGRAM, for the Python scripts here."""
import os
import subprocess

SAMPLE_SIDE = 500


def run(arguments, cores=None):
    """Returns what a command prints, and fails unless it exits with 0."""
    environment = os.environ if cores is None else {**os.environ, "STET_CORES": str(cores)}
    command = [os.environ["PROGRAM"], *arguments.split()]
    return subprocess.check_output(command, env=environment, text=True)


def save_sample(name):
    """Has the program save its sample dog, and returns that picture's grey levels."""
    run(f"sample {name}")
    return open(name, "rb").read()[-SAMPLE_SIDE * SAMPLE_SIDE :]
