#!/bin/sh
# Folds a recording of 40,000 lines with the built program.
set -e
awk 'BEGIN { for (y = 0; y < 200; y++) for (x = 0; x < 200; x++) print "canvas.dab(" 5 * x ", " 7 * y ")" }' > grid.py
"$PROGRAM" grid.py -o folded.py
diff - folded.py <<'END'
for i in range(200):
    for j in range(200):
        canvas.dab(5 * j, 7 * i)
END

# With --mark, 2,000 runs that each get a comment.
awk 'BEGIN { for (n = 0; n < 2000; n++) { print "if a:"; for (x = 0; x < 9; x++) print " canvas.undo()" } }' > runs.py
"$PROGRAM" runs.py --mark -o folded.py
awk 'BEGIN { for (n = 0; n < 20000; n += 10) print " # Recorded lines " n + 2 "-" n + 10 }' > comments.txt
grep '#' folded.py | diff comments.txt -

# With --names, 10,000 lines that each have a variable and a string of their own.
awk 'BEGIN { for (n = 1; n <= 10000; n++) printf "layer%d = doc.add(\"frame_%04d\")\n", n, n }' > layers.py
"$PROGRAM" layers.py --names -o folded.py
diff - folded.py <<'END'
for i in range(10000):
    layer = doc.add(f"frame_{1 + i:04d}")
END
