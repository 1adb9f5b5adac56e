# Notes

## Rules that must always hold
1. The hand-derived gradients agree with finite differences, even where corners collide in a table.
2. When `fit` succeeds, what it wrote loads as a model with exactly the same densities. A model file that's been damaged by accident, and not forged, is refused.
3. The same description, options and `--seed` give the same model and warnings, and a model renders the same picture, on any number of threads.
4. The error that `fit` reports is measured on points that it never trained on.
5. A refused description leaves my files as they were, and a failed or interrupted command never costs me my description, or the model or picture that I had. The old file or the whole new one is there. A name under /dev is written directly, so this doesn't cover it.
6. No shape in an accepted description is silently left unread.
7. Every wisp that's accepted runs unbroken between its ends, through its bent middle, and the model's box cuts none of it off. Only its own roughness, a hollow or the floor may remove part of it. This is about the field, and not the model, and parts thinner than floats are apart may be lost.
8. A floor thins at most the lowest tenth of the height that it leaves of a shape. For a wisp, that's the height of its own cloud, before any hollow, whatever its width, slope or bend. A rough puff counts as tall as its billows could rise.
9. If a fit plainly loses one of my shapes, or its part in open air, I'm told.
10. No picture skips cloud as clear air.
11. A cloud appears where my camera would see it, whatever its model's box, so pictures of different models line up.
12. Changing `--sun`, `--elevation` or `--exposure` never changes any pixel's alpha.
13. A preview is, byte for byte, the picture that `render` gives at that size for the model that was just saved.

## Other rules

### Exit codes and files
- The exit code is 1 for a mistake in a description or a damaged model, 2 for a wrong option or a file that can't be read or written, and 101 if a report, a warning, a density or a camera can't be printed. A refused camera's message names its options.
- A file is known by any of its names. So `-o /dev/stdout 2>&1` is refused, be it a file, a pipe or a terminal, but no name is refused for sharing standard error if that goes to `/dev/null`. Both outputs may be `/dev/null`.
- `fit` refuses a `--preview` that's the description or the model before it starts. If that only shows once the model is there, it counts as a preview that can't be written.
- `fit` trains, saves the model, saves the preview, and then prints the report and the warnings. So an `-o` that can't be written, such as a named pipe, only shows after the fit, and gets no preview. No folder is made for an output.
- A fit that's interrupted, or can't print, may leave the new model, and an interrupted one may leave the old picture beside it. Two fits at once may leave one's model with the other's picture.

### Descriptions
- Coordinates are from -10,000 to 10,000, radii from 0.01 to 10,000, and a shape's seed from 0 to 1,000,000, so that 32-bit floats can hold them. A wisp's ends are at least 0.01 apart. The limits on its length and bend go by its numbers as they're written, with 0.1% of slack for rounding.
- A description has at most one floor, which applies wherever it's written.
- A CR that no LF follows is refused even in a comment, ahead of any mistake in a line's words, and its line is counted by LFs. No other character ends a line or a comment, not even a form feed or Unicode's line separator.
- A shape's details depend on its own line and the floor alone, so moving it changes them, and editing another shape doesn't.
- Overlapping shapes thicken each other, up to a density of 1. A wisp has a quarter of a puff's density.
- A wisp's core is a parabola, along which it's as dense, tapered and frayed as an unbent one. A bend that's many times its length makes its two legs thin, as `bend 0 20 0` does to one of length 1 and radius 0.3.
- Whether a description leaves any cloud doesn't depend on `--seed`, and a wisp that's all thinner than floats are apart may count as none. If not even a shape's box reaches above the floor, the refusal says that instead.

### Fits
- A poor fit is reported and still saved. Details smaller than about 1/200 of the cloud's longest side are lost, so small shapes that are far apart fit poorly. A slanting wisp gets few of the samples, so by default it has to be about four times that thick. A cloud whose whole box is flat is kept, though, even at 1/1000.
- A shape that's been removed gets no warning, even if another is lost in the same place. A model's density beyond the description's counts for nothing. The quarter of a shape that has to be in open air is measured by volume.
- The density outside a model's box is 0.

### Pictures
- A placed camera is a pinhole with square pixels. Looking exactly up or down, it lights the cloud as `--view 0` does. Any other direction, however steep, has its own right and its own light.
- Nothing behind the eye is drawn, though that still casts shadows. The sky and the sea never hide the cloud.
- `--eye` and `--target` are written with commas and no spaces. They're read as 64-bit floats, and are the same point if those are equal.
- `camera` prints every digit that it has, and its target is the centre of the model's box. At the same size, that line gives the automatic framing to within a tenth of a pixel, in the same light.
- Alpha is 255 just where the ordinary picture lets no sky through, and there the colours are the same.
- The sun stays where it is when the camera turns. Above a few degrees of elevation, the sunset fades into daylight.
- Pictures are uncompressed PNG files, of three bytes a pixel, or four if they're transparent.
