# Notes

## Open questions about the spec
- Should comments that differ from one repeat to the next, such as timestamps, be thrown away so
  that the run can fold? They're kept, so such a run stays unfolded.
- Is a name such as `Blend.MULTIPLY` a value that may go in a table? Only literals do, since a table
  is read before its loop starts, and a name such as `doc.active_layer` may change meanwhile.

## Rules that must always hold
1. The folded script makes exactly the calls that I recorded, with the same arguments, in the same
   order.
2. A value becomes a counter only if every step fits exactly.
3. Folding never makes a run, or my script, longer.
4. Where foldings compete for the same lines, I get those that save the most text.
5. Whatever isn't folded stays as I wrote it, and no loop takes over a name that I use.
6. My recording is never run or overwritten.
