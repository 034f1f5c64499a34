#!/usr/bin/env python3
"""Dashed lines and dragged shapes repeat at every scale, and each has to fold in half a minute."""
from helpers.waits import as_path, as_polygon, check, dashed_lines, dragged, ring

check("dashes", dashed_lines((0.382, 0.577, 0.618, 0.414), 1000, lambda at: at % 7 < 4), 19_000)
check("a polygon", dragged(ring(100), 0.382, 0.618, as_polygon), 800_000)
check("a path", dragged(ring(100), 0.382, 0.618, as_path), 450_000, "--names")
