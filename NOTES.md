# Notes

## Open questions
- Is it right to refuse `-o /dev/stdout 2>&1`? The report would land in the model, against rule 9, so `fit` exits with 2 when both of its streams lead to the model's file or pipe. It could drop the report instead.
- Is it right that `-o /dev/stderr` sends the warnings to standard output? They belong on standard error, but there they'd land in the model, against rule 9.

## Rules that must always hold
1. The hand-derived gradients agree with finite differences, even where corners collide in a table.
2. A saved model reloads to give exactly the same densities.
3. A damaged model file is refused. That means damaged by accident, and not forged.
4. A model renders the same picture on any number of threads.
5. The error that `fit` reports is measured on points that it never trained on.
6. A failed or interrupted command never costs me my description, or the model or picture that I had. The old file or the whole new one is there, so a report or a warning that can't be printed may leave the new model.
7. Every wisp that's accepted runs unbroken between its ends, through its bent middle, unless its own roughness, a hollow or the floor removes part of it. This is about the field, and not the model. Parts thinner than floats are apart may be lost.
8. No part of a bent wisp is cut off by the model's box.
9. When `fit` succeeds, what it wrote loads as a model.
10. If a fit plainly loses one of my shapes, I'm told, and the warnings are the same on any number of threads.
11. A refused description leaves my files as they were.

## Other rules
- The exit code is 1 for a mistake in a description or a damaged model, 2 for a wrong option or a file that can't be read or written, and 101 if a report, a warning or a density can't be printed.
- A shape is only judged where it has cloud of its own left, so one that's been removed gets no warning, even if another is lost in the same place. A model's density beyond the description's counts for nothing.
- A poor fit is reported and still saved. Warnings come after the report.
- An existing output file is replaced without asking, unless it's the command's own input.
- Coordinates are from -10,000 to 10,000, radii from 0.01 to 10,000, and a shape's seed from 0 to 1,000,000, so that 32-bit floats can hold them. A wisp's ends are at least 0.01 apart.
- Whether a description leaves any cloud doesn't depend on `--seed`. If not even a shape's box reaches above the floor, the refusal says that instead.
- A description has at most one floor, which applies wherever it's written.
- A description's lines end with LF or CR LF. A lone CR doesn't end a line or a comment.
- A shape's details depend on its own line and the floor alone, so moving it changes them, and editing another shape doesn't.
- Overlapping shapes thicken each other, up to a density of 1. A wisp has a quarter of a puff's density.
- A wisp's core is a parabola, so at a quarter and at three quarters of the way it's pushed by three quarters of the bend. Along its core, a bent wisp is as dense, tapered and frayed as an unbent one.
- A bend that's many times a wisp's length makes its two legs thin, as `bend 0 20 0` does to one of length 1 and radius 0.3. If all of a wisp is thinner than floats are apart, it may count as no cloud.
- The limits on a wisp's length and bend go by its numbers as they're written, with 0.1% of slack, so that rounding doesn't refuse one that's exactly at them.
- The same description, options and `--seed` give the same model.
- The density outside a model's box is 0.
- Details smaller than about 1/200 of the cloud's longest side are lost, so small shapes that are far apart fit poorly. A slanting wisp gets few of the samples, so by default it has to be about four times that thick.
- The sun stays where it is when `--view` turns the camera. Above a few degrees of elevation, the sunset fades into daylight.
- Pictures are uncompressed PNG files, of three bytes a pixel.
