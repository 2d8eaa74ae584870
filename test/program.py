"""Runs the built program."""
import os
import subprocess


def output_of(text, options, exit_code, timeout=30):
    command = [os.environ["PROGRAM"], *options]
    done = subprocess.run(command, input=text, capture_output=True, text=True, timeout=timeout)
    assert (done.returncode, done.stderr) == (exit_code, ""), (options, done.returncode, done.stderr)
    return done.stdout
