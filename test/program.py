# Runs the built program, $PROGRAM, for the scripts beside this file.
import os
import subprocess
import sys

sys.set_int_max_str_digits(0)


def command(*arguments):
    return [os.environ["PROGRAM"], *map(str, arguments)]


# Returns the exit code and the lines. Only a command line that's meant to be wrong may be refused, or
# write to standard error.
def run(*arguments, seconds=None, is_wrong=False):
    done = subprocess.run(command(*arguments), capture_output=True, text=True, timeout=seconds)
    assert (done.stderr != "") == (done.returncode == 2) == is_wrong, done.stderr
    return done.returncode, done.stdout.splitlines()


def answers(lines):
    return [int(line.split()[0]) for line in lines if line[0].isdigit()]
