# Notes

## Rules that must always hold
1. The hand-derived gradients agree with finite differences, even where corners collide in a table.
2. A saved model reloads to give exactly the same densities.
3. A damaged model file is refused. That means damaged by accident, and not forged.
4. A model renders the same picture on any number of threads, with either camera, transparent or not.
5. The error that `fit` reports is measured on points that it never trained on.
6. A failed or interrupted command never costs me my description, or the model or picture that I had. The old file or the whole new one is there, so a report or a warning that can't be printed may leave the new model.
7. Every wisp that's accepted runs unbroken between its ends, through its bent middle, unless its own roughness, a hollow or the floor removes part of it. This is about the field, and not the model. Parts thinner than floats are apart may be lost.
8. No part of a bent wisp is cut off by the model's box.
9. When `fit` succeeds, what it wrote loads as a model.
10. If a fit plainly loses one of my shapes, or its part in open air, I'm told, and the warnings are the same on any number of threads.
11. A refused description leaves my files as they were.
12. No picture skips cloud as clear air.
13. A cloud appears where my camera would see it, whatever its model's box, so pictures of different models line up.
14. Changing `--sun`, `--elevation` or `--exposure` never changes any pixel's alpha.
15. A preview is, byte for byte, the picture that `render` gives at that size for the model that was just saved.
16. A floor thins at most the lowest tenth of the height that it leaves of a shape. For a wisp, that's the height of its own cloud, before any hollow, whatever its width, slope or bend. A rough puff counts as tall as its billows could rise.
17. No shape in an accepted description is silently left unread.

## Other rules
- The exit code is 1 for a mistake in a description or a damaged model, 2 for a wrong option or a file that can't be read or written, and 101 if a report, a warning, a density or a camera can't be printed.
- `fit` prints nothing to standard output if its model or its preview goes there, which keeps rules 9 and 15.
- `fit` and `render` refuse an output that's where standard error goes, under any name, be it a file, a pipe or a terminal. They save nothing and exit with 2. So `-o /dev/stdout 2>&1` is refused too. If standard error goes to `/dev/null`, no name for that is refused.
- A shape is only judged where it has cloud of its own left, so one that's been removed gets no warning, even if another is lost in the same place. A model's density beyond the description's counts for nothing. The quarter of a shape that has to be in open air is measured by volume.
- A poor fit is reported and still saved. Warnings come after the report.
- An existing output file is replaced without asking, unless it's the command's own input.
- A preview never replaces the description or the model, under any name, which keeps rules 6 and 9. `fit` refuses such a `--preview` before it starts, and exits with 2. If that only shows once the model is there, it counts as a preview that can't be written. Both outputs may be `/dev/null`.
- The model is saved first, then the preview, and then the report is printed. So a model that can't be saved gets no preview, and a fit that's interrupted may leave the new model with the old picture. Two fits at once may leave one's model with the other's picture.
- A preview that can't be written costs neither the model, nor its report and warnings. It's named after them, with exit code 2, and no folder is made for it.
- A name under /dev is written directly, so rule 6 doesn't cover it.
- An `-o` that can't be written, such as a named pipe or a file in a missing folder, only shows after the fit.
- Coordinates are from -10,000 to 10,000, radii from 0.01 to 10,000, and a shape's seed from 0 to 1,000,000, so that 32-bit floats can hold them. A wisp's ends are at least 0.01 apart.
- Whether a description leaves any cloud doesn't depend on `--seed`. If not even a shape's box reaches above the floor, the refusal says that instead.
- A description has at most one floor, which applies wherever it's written.
- A description's lines end with LF or CR LF. A CR that no LF follows is refused, even in a comment, ahead of any mistake in a line's words. Its line is counted by LFs. No other character ends a line or a comment, not even a form feed or Unicode's line separator.
- A shape's details depend on its own line and the floor alone, so moving it changes them, and editing another shape doesn't.
- Overlapping shapes thicken each other, up to a density of 1. A wisp has a quarter of a puff's density.
- A wisp's core is a parabola, so at a quarter and at three quarters of the way it's pushed by three quarters of the bend. Along its core, a bent wisp is as dense, tapered and frayed as an unbent one.
- A bend that's many times a wisp's length makes its two legs thin, as `bend 0 20 0` does to one of length 1 and radius 0.3. If all of a wisp is thinner than floats are apart, it may count as no cloud.
- The limits on a wisp's length and bend go by its numbers as they're written, with 0.1% of slack, so that rounding doesn't refuse one that's exactly at them.
- The same description, options and `--seed` give the same model.
- The density outside a model's box is 0.
- Details smaller than about 1/200 of the cloud's longest side are lost, so small shapes that are far apart fit poorly. A slanting wisp gets few of the samples, so by default it has to be about four times that thick. A cloud whose whole box is flat is kept, though, even at 1/1000.
- `--thickness` is measured along the box's longest side, with either camera, so an edit that grows the box makes the rest a little clearer.
- A placed camera is a level pinhole with square pixels, and its target is at the picture's centre. Looking straight up or down, +x is to the right. Any other direction, however steep, has its own right.
- The eye may be anywhere. Nothing behind it is drawn, though that still casts shadows, and the sky and the sea never hide the cloud.
- A placed camera lights the cloud as a `--view` that faces the same way does, or as `--view 0` if it looks straight up or down.
- `--eye` and `--target` are each three numbers from -1e10 to 1e10, with commas and no spaces. They're read as 64-bit floats, and are the same point if those are equal. `--fov` is from 1 to 170, and 40 by default.
- `render` exits with 2, names the options and saves nothing for an eye without a target or the reverse, the same point for both, `--fov` without them or any `--view` with them.
- `camera` prints the automatic camera with every digit that it has, and its target is the centre of the model's box. At the same size, that line gives the automatic framing to within a tenth of a pixel, in the same light.
- In a transparent picture, alpha is the share of light that the cloud blocks, times 255, rounded, and colour isn't premultiplied. Alpha is 255 just where the ordinary picture lets no sky through, and there the colours are the same. Where it's 0, so is the colour.
- The sun stays where it is when the camera turns. Above a few degrees of elevation, the sunset fades into daylight.
- Pictures are uncompressed PNG files, of three bytes a pixel, or four if they're transparent.
