#!/bin/sh
# The recording isn't overwritten under another of its names, on a real disk.
set -e
yes 'layer.blur(2)' | head -n 9 > in.py
cp in.py saved.py
ln in.py hard.py
ln -s in.py soft.py
ln -s . here
for arguments in 'in.py -o hard.py' 'in.py -o soft.py' 'soft.py -o in.py' 'in.py -o here/in.py'; do
  status=0
  message=$("$PROGRAM" $arguments 2>&1) || status=$?
  test "$status $message" = '2 macrofold: --out would overwrite the recording'
  cmp in.py saved.py
done

# Nor is it written through standard output.
status=0
message=$("$PROGRAM" in.py 2>&1 >> in.py) || status=$?
test "$status $message" = '2 macrofold: the script would overwrite the recording'
status=0
message=$("$PROGRAM" in.py 2>&1 1<> hard.py) || status=$?
test "$status $message" = '2 macrofold: the script would overwrite the recording'
cmp in.py saved.py
