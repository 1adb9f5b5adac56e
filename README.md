# Hash Grid Cloud Sculptor

This command is for an artist who wants to shape a cloud once and relight it cheaply. You describe the cloud in a few lines of puffs, hollows and wisps. The tool fits that description into a 1 MiB model, and then renders the model at sunset, from any side and with the sun wherever you like.

## Fitting and rendering a cloud

Run these commands from the project's folder. They build the tool, describe a cloud, fit a model to it, and render that to tmp/sunset.png.

```sh
stet build -o tmp/cloud
cat > tmp/sky.cloud <<'END'
floor at 0                                 # a flat base
puff at 0 0.5 0 radius 2 1 1.5
puff at 0.3 1.6 0 radius 1 rough 0.8
hollow at -0.6 1 1.2 radius 0.6
wisp from 0.5 2.2 0 to 3.5 2.5 0 bend 0 0.3 0 radius 0.35
END
tmp/cloud fit tmp/sky.cloud -o tmp/sky.model
tmp/cloud render tmp/sky.model -o tmp/sunset.png
```

A model can be relit without fitting it again, and you can ask for its density at any point:

    tmp/cloud render tmp/sky.model -o tmp/backlit.png --sun 25 --elevation 2
    tmp/cloud density tmp/sky.model 0 0.5 0

For a quick look after each edit, `--preview` has `fit` write a small picture of the new model too. It's the picture that `render` gives with `--width 480 --height 270`. This tries it on the larger cloud in examples/:

    tmp/cloud fit examples/cumulus.cloud -o tmp/cumulus.model --preview tmp/look.png

Giving `fit` more `--samples` makes for smoother wisps and fewer stray specks. `render` also takes `--width`, `--height`, `--view`, `--thickness` and `--exposure`, and each command has `--help`. Every core is used, unless `STET_CORES` gives a number of threads.

## Describing a cloud

A description has one shape or floor on each line, and `#` starts a comment. From the default view, x is to the right, y is up and z is towards you. The units are yours, since the automatic camera frames the whole cloud.

| Line | What it does |
|-|-|
| `puff at X Y Z radius R` | Adds a billowing ball. Three radii stretch it. |
| `hollow at X Y Z radius R` | Carves such a ball out of the lines above it. |
| `wisp from X Y Z to X Y Z radius R` | Adds a thin, frayed streak. `bend X Y Z` pushes its middle aside. |
| `floor at Y` | Removes everything below that height. Just above it, each shape fades in over at most the lowest tenth of the height that's left of it. |

Any shape may also have a `density` from 0 to 1 (1 by default; for a hollow, how much it removes), a `rough` from 0 to 1 (0.6), and a whole-number `seed` that gives it other details. A wisp is fully frayed from `rough 0.5` up, so 0.5, the default and 1 give the same wisp.

A wisp's core arches from one end to the other, through the ends' midpoint plus the bend. A bend may point in any direction, but its part along the line between the ends can be at most a quarter of that line's length. More would carry the wisp back past one of its ends, so `fit` refuses the line. For example, a wisp `from 0 0 0 to 4 0 0` takes `bend 1 3 0`, but not `bend 1.1 0 0`.

Lines end with LF or CR LF, and a carriage return anywhere else is refused.

## Your own shot

The automatic camera moves whenever an edit changes the cloud's box. To keep it still, print it once, and give that line to `render` from then on:

    tmp/cloud camera tmp/sky.model > tmp/shot.txt
    { cat tmp/sky.cloud; echo 'puff at 5 1 0 radius 1'; } > tmp/edited.cloud
    tmp/cloud fit tmp/edited.cloud -o tmp/edited.model
    tmp/cloud render tmp/edited.model -o tmp/edited.png $(cat tmp/shot.txt)

The line reads `--eye X,Y,Z --target X,Y,Z --fov DEGREES`, and with it tmp/edited.png lines up with tmp/sunset.png. `camera` takes `--view`, `--width` and `--height`, as `render` does. `--thickness` goes by the box's longest side, so if an edit makes that longer, raise it in proportion to keep the cloud as opaque as it was.

Or place the camera yourself, anywhere, even inside the cloud. This looks down on it, and leaves out the sky and the sea, so that you can lay it over a painting:

    tmp/cloud render tmp/sky.model -o tmp/alone.png --eye 3,7,6 --target 0,1,0 --transparent

| Option | What it does |
|-|-|
| `--eye X,Y,Z --target X,Y,Z` | Places a level camera, with the target at the picture's centre. They're in the description's units, from -1e10 to 1e10. Looking straight up or down, +x is to the right. The cloud is lit as from a `--view` that faces the same way, so they can't be used with `--view`. |
| `--fov DEGREES` | Sets a placed camera's angle from the picture's top edge to its bottom, from 1 to 170 (40 by default). |
| `--transparent` | Writes an RGBA picture of the cloud alone, with either camera. Alpha is the share of the light from behind that the cloud blocks. Colour isn't premultiplied, so edges have no fringe. |

## The report and the warnings

A fit is approximate, so `fit` reports its error on points that it never trained on, both across the cloud's box and in the boxes around its shapes. This is its report for examples/cumulus.cloud:

    Fitted 4,000,000 samples in 4 passes.
    Error in density (0 to 1) on 100,000 points each, never trained on:
      whole box    rms 0.0200  worst 0.6331  (a constant guess has rms 0.3672)
      near shapes  rms 0.0315  worst 0.5806  (a constant guess has rms 0.4871)

A small shape can vanish from the model without showing in those errors. So each puff and wisp is also judged at points inside it, wherever it has cloud left. It's judged again on its part in open air, where no other shape leaves cloud, if that's at least a quarter of what's left of it. If the model has under half of the description's cloud in either, `fit` still saves it and exits with 0, but warns on standard error:

    cloud: thread.cloud: line 4: warning: the model has lost most of this shape; try more --samples, or make it thicker

After ten warnings, a last line counts the others. If those points show no cloud in any shape, `fit` says that the description leaves no cloud, saves nothing and exits with 1, whatever `--samples` is.

## Where files can go

An output replaces any file that's already there, without asking. But it never replaces the command's input, and a preview never replaces the model. If the preview can't be written, the model is still saved, with its report and warnings, and then `fit` names the preview on standard error and exits with 2.

With `-o /dev/stdout`, into a file or a pipe, standard output gets the model alone, and the report goes to standard error, before any warnings. The same goes for `--preview /dev/stdout`. A message could spoil a file that goes where standard error does, so `fit` and `render` refuse such an output, unless it's `/dev/null`. They save nothing, and exit with 2.

## Limits

- For a floor's fade, a rough puff counts as tall as its billows could rise, though they may stop short of that. So with `floor at 0.9`, `puff at 0 0 0 radius 1` can be thinned over nearly a quarter of the cap that's left.
- Any cloud of another shape, however faint or lost, keeps a point from being in open air. So two threads that blow off a puff along the same path, or one inside a haze, are only judged whole, and may vanish with no warning.
- The warnings and the check for an empty description go by samples. So a sliver may be missed, and a shape near one half or one quarter may go either way.
- A flat cloud is drawn with finer steps across it, so that it has no holes or stripes, down to 1/1000 as thick as it's long, as in `radius 10 0.01 10`. A cloud that's thinner still may have both.
- Flatness goes by the model's box, which has to be under about a twentieth as thick as it's long, along x, y or z. So a sheet in a thicker box may have holes or stripes too, such as one that slopes, one that's part of a thicker cloud, or a short, wide wisp, whose box reaches a radius past its ends.

## How it works

Eight grids, from 11 to 229 cells along the cloud's longest side, each hash their corners into a table of 8,192 slots of four features. The 32 interpolated features feed a network with 32 hidden units. Adam trains both, from hand-derived gradients. The renderer marches the model itself, and takes its shadows from a grid that it casts once for each light. In a flat box, the steps and that grid are spaced as if it were a tenth as thick as it's long (src/stretch.stet). The model's file format is at the top of src/model_file.stet.

Nearly everything works on sixteen points at a time (src/bundle.stet). In training, each table stays with one core, and the samples' points are drawn again in each pass, so that only their densities are kept. Before a large picture, the renderer works out a bound on the network's output all through the box (src/envelope.stet). Rays then go in packets of 4×4 pixels, and skip the steps where that bound says the density is exactly 0. None of this changes a bit of the results.

On four cores with AVX-512, fitting examples/cumulus.cloud to a million samples takes 0.2 s and to the default four million 0.7 s. The default 960×540 picture takes 0.12 s. A tower of 450 shapes fits in 0.9 s, or in 4 s and 35 MB with twenty million samples, and renders at 1920×1080 in about 0.4 s and 30 MB. slow/load.sh times that tower. With only AVX2, expect up to twice as long.

## What's proved

Each proof covers one part of the tool, and says no more than is written here.

**Models**

- A saved model reloads bit for bit, provided that its numbers are finite and its box has some volume. Any other model is refused.
- A file only loads if it has the right size and checksum, so one that's cut short, added to or changed in a single byte is refused. No file can crash the decoder.
- A model's density is always from 0 to 1.

**Fitting**

- The points that are drawn for the report and the warnings are never among those that are drawn for training.
- `fit` only trains on a description that has some cloud, however little.
- Training keeps a derivative and running means for every number in the model, and shares the network's weights among the cores with no gap or overlap.

**Your files**

- `fit` and `render` change only the files that `--out` and `--preview` name, and `camera` and `density` change none. There's one save at most, or two with a preview, and each hands a whole model or picture to Stet's all-or-nothing save.
- Before a save, the command has read its input, and checked that the output isn't that file. Unless the output is `/dev/null`, it has also checked that it's neither the file that standard error goes to nor the model that was just saved.
- `fit` only renders a model that it has saved, and only at 480×270. With `--preview`, it only succeeds if it has saved some picture there.

**Pictures**

- Of the mixes of camera options, `render` refuses just these, and then saves nothing: an eye without a target or the reverse, the same point for both, `--fov` without them, and `--view` with them.
- Given the share of light that the cloud blocks, a transparent pixel's alpha is that share times 255, rounded. Where alpha is 0, so is the colour.
- Some steps of the argument that no cloud is skipped as clear air hold: how the coarser grids line up with the finest, and several limits on rounding. They're the claims in src/envelope.stet and src/occupancy.stet.

These proofs leave three gaps. Wider damage to a model is left to its CRC-32, which misses about one case in four billion. Another program could swap the files after they're checked. And a name such as `/dev/stdout` is written directly, so a failure can leave part of a file there.

## What's only tested

All the rest is only tested, including that the commands join the proved parts up rightly, and give the right messages and exit codes.

- **Descriptions.** Every shape of an accepted description is read, and puffs, hollows, wisps and floors do as "Describing a cloud" says. This is tried on random shapes of many sizes, slopes and bends.
- **Training.** The gradients agree with finite differences of a separate 64-bit model, even where corners collide in a table. The errors of two sample fits stay small.
- **The report and the warnings.** The drawn points are used unchanged, and the report prints the errors that were measured. A shape that's plainly lost is warned of, one that's kept or has no cloud left isn't, and a description that has cloud isn't refused as empty.
- **Threads and tuning.** Models, messages and pictures are the same, byte for byte, on 1, 2, 3 and 7 threads and on every core, as far as the machine has that many. The fast code gives exactly what a version does that goes a point at a time and skips nothing.
- **Clear air.** No cloud is skipped as clear air. The argument at the top of src/envelope.stet is joined up by hand, and is tried on random and extreme models, and all through the boxes of four fitted ones.
- **Pictures.** A placed camera agrees with a separate pinhole formula, and the line that `camera` prints gives the automatic framing. Alpha and shadows follow from how much cloud a ray crosses, in flat clouds too. Colour isn't premultiplied, the sun and the exposure never change alpha, and another reader can open the PNG files.
- **Previews.** A preview is the file that `render` writes for the new model. It changes nothing in the model, the report or the warnings, even if it can't be written.
- **Failures and streams.** A kill, a power cut or a failing disk leaves each file old or new. A refused description changes no file, an input is known through a link, and `/dev/tty` counts as the terminal. An output that's sent to standard output arrives whole and alone.

Some things are checked each time that the tool runs: that a model's bytes load before they're saved, that a wisp doesn't double back by more than rounding explains, and any index or conversion that isn't proved safe.

## Running the checks

`stet prove --thorough` checks the proofs, and `stet test --thorough --scripts` runs the tests. Without `--thorough`, the scripts get an unoptimized build and take longer.

To search one of your own models for skipped cloud, run these commands. The second prints the percentage of the box that's skipped, and fails if any of that is cloud.

    stet build tools/check_skipping/main.stet -o tmp/check
    tmp/check < tmp/sky.model
