# Hash Grid Cloud Sculptor

Describe a cloud as puffs, hollows and wisps, fit it once into a 1 MiB model, and relight it as often as you like.

    stet build -o tmp/cloud
    tmp/cloud fit examples/cumulus.cloud -o tmp/cumulus.model
    tmp/cloud render tmp/cumulus.model -o tmp/sunset.png
    tmp/cloud render tmp/cumulus.model -o tmp/backlit.png --sun 25 --elevation 2
    tmp/cloud density tmp/cumulus.model 0 0.5 0

`fit` reports its error on points that it never trained on, both across the cloud's box and in the boxes around its shapes:

    Fitted 4,000,000 samples in 4 passes.
    Error in density (0 to 1) on 100,000 points each, never trained on:
      whole box    rms 0.0200  worst 0.6331  (a constant guess has rms 0.3672)
      near shapes  rms 0.0315  worst 0.5806  (a constant guess has rms 0.4871)

A small shape can vanish from the model without showing in those errors. So each puff and wisp is also judged at points inside it, wherever it has cloud left. It's judged again on its part in open air, where no other shape leaves cloud, if that's at least a quarter of what's left of it. If the model has under half of the description's cloud in either, `fit` still saves it and exits with 0, but warns on standard error:

    cloud: sky.cloud: line 4: warning: the model has lost most of this shape; try more --samples, or make it thicker

After ten warnings, a last line counts the others. If those points show no cloud in any shape, `fit` says that the description leaves no cloud, saves nothing and exits with 1, whatever `--samples` is. Both checks go by samples, so a sliver may be missed, and a shape near one half or one quarter may go either way.

For a quick look after each edit, `--preview` has `fit` write a small picture of the new model too:

    tmp/cloud fit examples/cumulus.cloud -o tmp/cumulus.model --preview tmp/look.png

It's the picture that `render` gives with `--width 480 --height 270`. A file that's already there is replaced, though never the description or the model. If the preview can't be written, the model is still saved, with its report and warnings, and then `fit` names the preview on standard error and exits with 2.

With `-o /dev/stdout`, into a file or a pipe, standard output gets the model alone, and the report goes to standard error, before any warnings. The same goes for `--preview /dev/stdout`. A message could spoil a file that goes where standard error does, so `fit` and `render` refuse such an output, unless it's `/dev/null`. They save nothing, and exit with 2.

More `--samples` give smoother wisps and fewer stray specks. `render` also takes `--width`, `--height`, `--view`, `--thickness` and `--exposure`, and each command has `--help`. Every core is used, unless `STET_CORES` gives a number of threads.

On four cores with AVX-512, fitting the example to a million samples takes 0.2 s and to the default four million 0.7 s. The default 960×540 picture takes 0.12 s. A tower of 450 shapes fits in 0.9 s, or in 4 s and 35 MB with twenty million samples, and renders at 1920×1080 in about 0.4 s and 30 MB. slow/load.sh times that tower. With only AVX2, expect up to twice as long.

## Describing a cloud

    floor at 0                                 # a flat base
    puff at 0 0.5 0 radius 2 1 1.5
    puff at 0.3 1.6 0 radius 1 rough 0.8
    hollow at -0.6 1 1.2 radius 0.6
    wisp from 0.5 2.2 0 to 3.5 2.5 0 bend 0 0.3 0 radius 0.35

From the default view, x is to the right, y is up and z is towards you. The units are yours, since the automatic camera frames the whole cloud.

| Line | What it does |
|-|-|
| `puff at X Y Z radius R` | Adds a billowing ball. Three radii stretch it. |
| `hollow at X Y Z radius R` | Carves such a ball out of the lines above it. |
| `wisp from X Y Z to X Y Z radius R` | Adds a thin, frayed streak. `bend X Y Z` pushes its middle aside. |
| `floor at Y` | Removes everything below that height. Just above it, each shape fades in over at most the lowest tenth of the height that's left of it. |

Lines end with LF or CR LF, and a carriage return anywhere else is refused.

Any shape may also have a `density` from 0 to 1 (1 by default; for a hollow, how much it removes), a `rough` from 0 to 1 (0.6), and a whole-number `seed` that gives it other details. A wisp is fully frayed from `rough 0.5` up, so 0.5, the default and 1 give the same wisp.

A wisp's core arches from one end to the other, through the ends' midpoint plus the bend. A bend may point in any direction, but its part along the line between the ends can be at most a quarter of that line's length. More would carry the wisp back past one of its ends, so `fit` refuses the line. For example, a wisp `from 0 0 0 to 4 0 0` takes `bend 1 3 0`, but not `bend 1.1 0 0`.

A flat cloud is drawn with finer steps across it, so that it has no holes or stripes. That goes by the model's box, which counts as flat if it's under about a twentieth as thick as it's long, along x, y or z. The limit is 1/1000, as in `radius 10 0.01 10`, and a cloud that's thinner still may have both. So may a sheet in a thicker box, such as one that slopes, one that's part of a thicker cloud, or a short, wide wisp, whose box reaches a radius past its ends.

## Your own shot

The automatic camera moves whenever an edit changes the cloud's box. To keep it still, print it once, and give that line to `render` from then on:

    tmp/cloud camera tmp/cumulus.model > tmp/shot.txt
    { cat examples/cumulus.cloud; echo 'puff at 5 1 0 radius 1'; } > tmp/edited.cloud
    tmp/cloud fit tmp/edited.cloud -o tmp/edited.model
    tmp/cloud render tmp/edited.model -o tmp/edited.png $(cat tmp/shot.txt)

The line reads `--eye X,Y,Z --target X,Y,Z --fov DEGREES`, and with it tmp/edited.png lines up with tmp/sunset.png. `camera` takes `--view`, `--width` and `--height`, as `render` does. `--thickness` goes by the box's longest side, so if an edit makes that longer, raise it in proportion to keep the cloud as opaque as it was.

Or place the camera yourself, anywhere, even inside the cloud. This looks down on it, and leaves out the sky and the sea, so that you can lay it over a painting:

    tmp/cloud render tmp/cumulus.model -o tmp/alone.png --eye 3,7,6 --target 0,1,0 --transparent

| Option | What it does |
|-|-|
| `--eye X,Y,Z --target X,Y,Z` | Places a level camera, with the target at the picture's centre. They're in the description's units, from -1e10 to 1e10. Looking straight up or down, +x is to the right. The cloud is lit as from a `--view` that faces the same way, so they can't be used with `--view`. |
| `--fov DEGREES` | Sets a placed camera's angle from the picture's top edge to its bottom, from 1 to 170 (40 by default). |
| `--transparent` | Writes an RGBA picture of the cloud alone, with either camera. Alpha is the share of the light from behind that the cloud blocks. Colour isn't premultiplied, so edges have no fringe. |

## Limits

- For a floor's fade, a rough puff counts as tall as its billows could rise, though they may stop short of that. So with `floor at 0.9`, `puff at 0 0 0 radius 1` can be thinned over nearly a quarter of the cap that's left.
- Any cloud of another shape, however faint or lost, keeps a point from being in open air. So two threads that blow off a puff along the same path, or one inside a haze, are only judged whole, and may vanish with no warning.

## How it works

Eight grids, from 11 to 229 cells along the cloud's longest side, each hash their corners into a table of 8,192 slots of four features. The 32 interpolated features feed a network with 32 hidden units. Adam trains both, from hand-derived gradients. The renderer marches the model itself, and takes its shadows from a grid that it casts once for each light. In a flat box, the steps and that grid are spaced as if it were a tenth as thick as it's long (src/stretch.stet). The model's file format is at the top of src/model_file.stet.

Nearly everything works on sixteen points at a time (src/bundle.stet). In training, each table stays with one core, and the samples' points are drawn again in each pass, so that only their densities are kept. Before a large picture, the renderer works out a bound on the network's output all through the box (src/envelope.stet). Rays then go in packets of 4×4 pixels, and skip the steps where that bound says the density is exactly 0. None of this changes a bit of the results.

## What's proved

Each proof covers one part of the tool. Except where a rule says so, it's only tested that the commands join those parts up rightly, and give the right messages and exit codes.

- A saved model reloads bit for bit, provided that its numbers are finite and its box has some volume. Any other model is refused.
- A file only loads if it has the right size and checksum, so one that's cut short, added to or changed in a single byte is always refused. Wider damage is left to the CRC-32, which misses about one case in four billion. No file can crash the decoder.
- A model's density is always from 0 to 1.
- The points that are drawn for the report and the warnings are never among those that are drawn for training, whatever the cloud, the seed and the number of samples. That they're then used unchanged, and that the report prints the errors that were measured, is only tested.
- `fit` only trains on a description that has some cloud, however little. That it doesn't refuse one that has cloud is only tested.
- Training has a derivative and running means for every number in the model, and shares the network's weights among the cores with no gap or overlap. That the derivatives are right is only tested.
- A command changes only the files that `--out` and `--preview` name, with one save at most, or two with a preview. What it saves is a whole model or picture, by Stet's all-or-nothing save. A name such as `/dev/stdout` is written directly, though, so a failure can leave part of a file there, and nothing proves that the report stays out of it.
- Before a save, the command has checked that the file isn't the one that standard error goes to, or else that it's `/dev/null`. That such an output is refused before anything else is saved, and that `/dev/tty` counts as a terminal's name, is only tested.
- Before a save, the command has read its input, and checked that it isn't about to replace it. A preview, unless it's `/dev/null`, is checked against the saved model too. Another program could still swap the files after the check.
- `fit` only renders a model that it has saved, and only at 480×270. With `--preview`, it only succeeds if it has saved some picture there. That the picture shows the new model, and is `render`'s byte for byte, is only tested.
- `render` refuses just these mixes of camera options, and then saves nothing: an eye without a target or the reverse, the same point for both, `--fov` without them, and `--view` with them. Refusing a malformed or out-of-range value is only tested.
- `camera` and `density` change no file.
- Given the share of light that the cloud blocks, a transparent pixel's alpha is that share times 255, rounded. Where alpha is 0, so is the colour. That the share and the colour are right, and that the colour isn't premultiplied, is only tested.
- Some steps of the argument that no cloud is skipped as clear air: how the coarser grids line up with the finest, and several limits on rounding. They're the claims in src/envelope.stet and src/occupancy.stet. The rule as a whole is only tested.

## What's only tested

- The gradients agree with finite differences of a separate F64 model, for every weight and every table entry that a batch reaches, including colliding ones.
- Models, reports, warnings and pictures are the same, byte for byte, on 1, 2, 3 and 7 threads and on every core, as far as the machine has that many. That's tried on three clouds, with fits of several windows and pictures that skip clear air, with either camera, transparent or not.
- The fast code gives exactly what the plain code does, which goes a point at a time and skips nothing. That's tried for the field, the gradients, fits of several windows, densities, shadows and whole pictures, and the tool's outputs are checked against checksums from the untuned code.
- No cloudy point is skipped as clear air. The argument at the top of src/envelope.stet is joined up by hand, and so is its bound on the rounding of long sums. Tests check that rounding takes under half of the margin on models that leave no other slack, and try random and extreme ones. test/skipping.sh searches the whole boxes of four fitted models, at every point where the levels' walls cross and midway between those. To search one of yours, run `stet build tools/check_skipping/main.stet -o tmp/check` and `tmp/check < MODEL`, which prints the percentage that's skipped.
- A kill, a power cut or a failing disk during `fit` or `render` leaves the old file or the new one. With a preview, that holds for each of the two files, so the model may be new and the picture old. An input is recognized through a link.
- A preview is the file that `render` writes for the saved model. That's tried on four clouds, and on two that it changes nothing in the model, the report or the warnings. A preview that can't be written, such as one in a missing folder or on a full disk, costs none of those. A refused description gets no preview.
- A shape that's plainly lost is warned of, and one that's kept or has no cloud left isn't. That's tried on random clouds with specks and threads of many slopes, bends and scales, alone or sticking out of a puff. A shape's points are checked to be inside it and evenly spread, and to count as open air just where there'd be no cloud without it.
- A model or a preview that's sent to standard output arrives whole and alone, in a file or a pipe.
- A bent wisp has an unbent one's density all along its core, and its box holds all of it. This is tried on random slopes and bends, up to the limit. Very large, small and distant wisps are checked to be unbroken. That a wisp doesn't double back, by more than rounding explains, is checked whenever code builds one.
- Puffs, hollows and floors do as "Describing a cloud" says, alone and together. This is tried on random shapes of many sizes. A floor's tenth is checked against the cloud itself, for wisps of any width, slope, bend and roughness, and for smooth puffs.
- A placed camera sees a point at the pixel that a separate pinhole formula gives, for random boxes and eyes out to 1e10. The line that `camera` prints keeps the corners of random boxes within a fiftieth of a pixel, and gives the automatic picture of fitted clouds to within two levels of colour.
- A flat cloud's alpha and shadows follow from how much cloud a ray crosses. That's tried on even fog in random boxes down to 1/1000 thick, from random sides, and on fitted sheets along each axis.
- The sun and the exposure never change alpha, and where it's 255 the colour is the ordinary picture's. That's tried from random cameras.
- An accepted description has all of its shapes, with any mix of comments and line endings.
- The description language, the quality of the fit, the framing, the lighting and the PNG files.

Indexes and conversions that aren't proved safe are checked at run time. So is, on every `fit`, that the model's bytes load, before they're saved.

`stet prove --thorough` and `stet test --thorough --scripts` check all of this. Without `--thorough`, the scripts get an unoptimized build and take minutes.
