# How the scripts here run the built program. It has no #! line, so it isn't run as a test.
import os
import subprocess

PROGRAM = os.environ["PROGRAM"]


# Runs a command with `text` as its input, expects it to succeed, and returns what it printed.
def scrf(*arguments, text=b""):
    done = subprocess.run([PROGRAM, *arguments], input=text, stdout=subprocess.PIPE, check=True)
    return done.stdout
