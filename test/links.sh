#!/bin/sh
# The recording isn't overwritten under another of its names, on a real disk.
set -e
yes 'layer.blur(2)' | head -n 9 > in.py
cp in.py saved.py
ln in.py hard.py
ln -s in.py soft.py
ln -s . here
for arguments in 'in.py -o hard.py' 'in.py -o soft.py' 'soft.py -o in.py' 'in.py -o here/in.py'; do
  status=0
  message=$("$PROGRAM" $arguments 2>&1) || status=$?
  test "$status $message" = '2 macrofold: --out would overwrite the recording'
  cmp in.py saved.py
done
