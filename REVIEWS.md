# Reviews

Bugs 1 to 3 and gaps 2, 4 and 5 below have since been mended. The owner accepts the other gaps, and NOTES.md has them as rules.

## 2027-01-07, of 7374f82

Two bugs were found. The program wasn't changed.

### What was tried
- About 50 ways to name or redirect the model and the preview: odd names, links, folders, pipes, closed streams, a limit on file size, and six fits at once. Also 300 fits that were sent a signal at a random moment, and nine damaged models.
- 733 random descriptions, at the limits of size, place, density and `--samples`. The 433 that were accepted were rendered with extreme sizes, cameras and lights. Nothing panicked, and each preview was `render`'s picture, on another number of threads.
- Odd text in descriptions, slivers, faint and flat shapes, and wisps that start inside a puff.
- The tower on 1 to 4 threads, and placed cameras against a separate pinhole formula, which agreed to a fifth of a pixel.
- The largest jobs: 20,000 puffs took 2 s, 450 faint ones in one heap 11 s, 100 million samples 19 s, and a 16,384×16,384 picture 26 s.

### Bug 1: a wisp that starts inside a puff can vanish with no warning
Fit this with the default options, and `--preview` to see it:

    puff at 0 0 0 radius 3
    wisp from -1 -1 -1 to 10 10 10 radius 0.03 rough 0

- **Right answer:** a warning for line 2. Three quarters of the wisp's length is in open air, and that's all that could be seen of it. Rule 10 in NOTES.md says "If a fit plainly loses one of my shapes, I'm told".
- **What it did:** it exits with 0, with nothing on standard error, and reports rms 0.0071 and 0.0113. The picture has the puff and a few specks. At `3 3 3`, `4 4 4`, `5 5 5`, `6 6 6` and `7 7 7` the density should be 0.25, and is 0.026, 0, 0, 0.006 and 0.006. There's no warning with any `--seed` from 0 to 5.
- Started outside the puff, `from 2.2 2.2 2.2`, the same wisp is lost in the same way and is warned of.
- It also happens on the example cumulus, with `wisp from 0 1 0 to 4 4 2 radius 0.02 rough 0` added. Wisps that blow off a puff are what that example is made of.
- The result does fit README.md's test of "under half of the description's cloud there", which is the owner's own. So that test and rule 10 disagree here, and mending this changes the test.

### Bug 2 (minor): an out-of-range `STET_CORES` damages a file that's sent to standard error
With `puff at 0 0 0 radius 1 rough 0` in ball.cloud:

    STET_CORES=0 cloud fit ball.cloud -o /dev/stderr --samples 20000 2> ball.model

- **Right answer:** a model that loads, or a failure. Rule 9 says "When `fit` succeeds, what it wrote loads as a model".
- **What it did:** it exits with 0, but ball.model is 95 bytes too long, from a line of advice on `STET_CORES`. `density` says that it isn't a cloud model.
- `STET_CORES=1000` does the same. With `--preview /dev/stderr`, it's the picture that's damaged, against rule 15.

### Gaps for the owner to decide
1. **Should an interrupted fit be able to leave the new model beside the old picture?** NOTES.md allows it, and it happened in 226 of the 300 signalled runs, which were short fits. No file was damaged, and none of those runs exited with 0. But the open viewer then shows the last edit, which is what `--preview` is meant to prevent.
2. **Is the gap that NOTES.md names in rule 6 acceptable?** It's real. With `-o /dev/stderr 2> m` and a preview that's a link into a missing folder, `fit` exits with 2 and m doesn't load, so the fit has to be run again.
3. **Does rule 6 cover outputs under /dev?** They're written directly. With an old model in m, `ulimit -f 100` and `-o /dev/fd/3 3<> m` or `-o /dev/stdout 1<> m`, `fit` exits with 2 and m no longer loads. And `-o /dev/stdout >> m` exits with 0, and leaves two models in a file that doesn't load.
4. **Should a lone CR be refused?** NOTES.md says that it doesn't end a comment. So `puff at 0 0 0 radius 1 # c`, a CR and `puff at 5 0 0 radius 1` fit with exit code 0 and no warning, and the second puff is missing.

## 2027-01-07, of 4005535

A second review, which looked where the first didn't. One more bug was found. The program wasn't changed, so the bugs and gaps above still stand.

### What was tried
- Floors against wisps and domes, flat sheets, small hollows and slits, faint puffs, far-apart puffs and heaps of wisps, by their densities or their pictures.
- `--samples` on both sides of a batch and a window, up to 1,000 passes, and 42 seeds. No fit collapsed. A report's rms of 0.0297 agreed with 0.0295 from `density` and a separate formula.
- Twelve odd models, among them overtrained, flat and very faint ones, through tools/check_skipping. No cloud was skipped. Alpha agreed on average with a separate sum of the densities, apart from gap 5 below.
- 5,202 random wisps at the limits of length, bend and place, with floors at their edges, and 1,054 renders from the lines that `camera` printed for them. Nothing panicked.
- The example cut short at every byte, written twice, and with CR LF and a byte order mark. Odd spellings of numbers and options, other names for the input, `fit` piped into `render`, and 150 renders while the model was being replaced. Each was right or cleanly refused.
- The slowest descriptions: 450 long, overlapping wisps took 7 s and 2,000 took 33 s. 2,000 puffs that 2,001 hollows erase took 22 s.

### Bug 3: a floor eats a short, wide wisp that's wholly above it
Fit this flat disc with the default options, with and without its first line:

    floor at 0
    wisp from 0 0 0 to 0 0.2 0 radius 5 rough 0

- **Right answer:** the same disc both times, from a height of 0.02 up, so about 0.25 at `0 0.1 0`. README.md says that above a floor "each shape fades in over at most its lowest tenth", and this wisp runs from 0 to 0.2.
- **What it did:** with the floor, it exits with 0, gives no warning and reports rms 0.0004 and 0.0005, but the picture has only a few shreds. Seen from above with `--transparent`, a tenth of the alpha is left. These are the densities at `0 Y 0`:

  | Y | 0.05 | 0.1 | 0.15 | 0.18 |
  |-|-|-|-|-|
  | No floor | 0.25 | 0.28 | 0.24 | 0.22 |
  | `floor at 0` | 0 | 0 | 0.04 | 0.06 |
  | `floor at -0.05`, which doesn't touch it | 0 | 0.03 | 0.12 | 0.16 |

- The middle is 0 with each `--seed` from 0 to 3. A taller wisp suffers less: with `to 0 1 0`, the floor takes the density at `0 0.15 0` from 0.26 to 0.03.
- It takes a wisp that's wider than it's long, so streaks like the example's aren't affected.

### More gaps for the owner to decide
5. **Should a thin sheet that the model keeps be drawn smoothly?** NOTES.md says that details under 1/200 of the longest side are lost. These fit with no warning, and are then drawn wrongly.
   - `puff at 0 0 0 radius 10 0.05 10 rough 0` is 1/200 thick, and its preview has broad stripes. They aren't in the model, since they turn with `--sun`. They're still faintly there at twice and four times that thickness.
   - With `radius 10 0.02 10`, render it with `--eye 0,100,0 --target 0,0,0 --fov 1 --transparent --width 100 --height 100`. The model's densities give an alpha of about 51 there. The picture's run from 0 to 95, and 49% of them are 0, which reads against rule 12.
6. **May two fits at once leave one's model beside the other's preview?** Two descriptions were fitted together, with the same `-o` and `--preview` and `--samples 20000`. In 20 of 120 tries, the picture wasn't that of the model that was left, and both fits exited with 0. Each fit keeps rule 15 by itself, but an editor that fits on every save could run into this.
7. **Should `fit` find out before it starts that `-o` can't be written?** With a missing folder, or a pipe such as `-o >(gzip > m.gz)`, it does the whole fit, then exits with 2 and keeps nothing. A named pipe is refused as an output too, though `-o /dev/stdout` into a pipe works.
