#!/bin/sh
# Runs the built program, $PROGRAM, in an empty folder.
set -eu

"$PROGRAM" --help | grep -q usage
"$PROGRAM" --seed 1 > first
"$PROGRAM" --seed 1 > second
cmp first second

# The longest route that there can be: the aunts side by side, and everyone else the long way round.
everyone=$("$PROGRAM" --guests | cut -d ' ' -f 1)
"$PROGRAM" --seed 9223372036854775807 --out letter.txt --picture table.svg $everyone
grep -q 'THE COFFEE' letter.txt
python3 -c 'import xml.dom.minidom; xml.dom.minidom.parse("table.svg")'

code=0
"$PROGRAM" nobody 2> err || code=$?
test "$code" = 2
grep -q invited err

# The picture mustn't replace the file that the letter is being printed to.
echo 'Dearest Nell,' > letters
code=0
"$PROGRAM" --picture letters >> letters 2> err || code=$?
test "$code" = 2
test "$(cat letters)" = 'Dearest Nell,'

# If a pipe's reader has gone, the list is reported as lost, and the letter ends quietly.
python3 - <<'END'
import os, signal, subprocess

def run_unread(*options):
    reader, writer = os.pipe()
    os.close(reader)
    run = subprocess.run([os.environ["PROGRAM"], *options], stdout=writer, stderr=subprocess.PIPE)
    return run.returncode, run.stderr

assert run_unread("--guests") == (1, b'kindly: "standard output": it\'s closed\n')
assert run_unread("--seed", "1") == (-signal.SIGPIPE, b"")
END
