// These tests run the real main on a simulated machine.
import server/scenarios {
  CommandResult, check_all_or_nothing, main_host, read_file, read_file_bytes, run_command,
  write_file,
}
import vectors
import ./fixtures
import ./gradient

const puff = "puff at 0 0 0 radius 1\n"

fn with_tool(scene: fn()) {
  scenarios.run(main, autostart: false, files: [("puff.cloud", puff)], scene)
}

// The real report takes too long for a simulation to try every fault.
fn main_with_short_report() -> u8 { run_tool(judging_count: 16) }

// Starts with puff.cloud, as `with_tool` does, but runs the `main` above.
fn with_short_reports(scene: fn()) {
  scenarios.run(main_with_short_report, autostart: false, files: [("puff.cloud", puff)], scene)
}

fn refusal(exit_code: u8, message: Str) -> CommandResult {
  CommandResult { exit_code, stderr: "cloud: {message}\n" }
}

// ---- Any command

test "a number that's out of range is refused" with scenarios {
  with_tool(() => {
    for command in [
      "fit puff.cloud -o m --samples 0",
      "fit puff.cloud -o m --passes 0",
      "density puff.cloud 0 0 nan",
      "render puff.cloud -o p --width 0",
      "render puff.cloud -o p --elevation -1",
      "render puff.cloud -o p --thickness 0",
      "camera puff.cloud --height 0",
      "camera puff.cloud --view 361",
    ] {
      expect run_command(command).exit_code == 2
    }
  })
}

test "a damaged model is refused" with scenarios {
  var file = model_file.encode(fixtures.random_model(1))
  file[70_000] ^= 4
  with_tool(() => {
    write_file("m", file)
    write_file("huge", concat([file, file, file]))
    expect run_command("density m 0 0 0")
      == refusal(1, "m: the model is damaged: its checksum doesn't match")
    expect run_command("render m -o p")
      == refusal(1, "m: the model is damaged: its checksum doesn't match")
    expect read_file("p") is none
    expect run_command("camera m")
      == refusal(1, "m: the model is damaged: its checksum doesn't match")
    expect run_command("camera absent") == refusal(2, "\"absent\": no such file or folder")
    expect run_command("density huge 0 0 0")
      == refusal(1, "huge: it's too large to be a cloud model")
    expect run_command("density puff.cloud 0 0 0")
      == refusal(1, "puff.cloud: it isn't a cloud model, or it's from another version")
  })
}

// ---- fit

test "fit saves the trained model, and reports its error on other points" with scenarios {
  set_time_limit(120s)
  field = Field.of(description.parse(puff))
  samples = sampling.draw(field, :training, 3000, 5)
  model = training.fit(field.bounds, 3000, 1, 5, (_, _, edit window) => {
    window = gradient.Columns.of(samples)
  })

  in_box = accuracy.measure(model, sampling.draw(field, :judging_box, 100_000, 5))
  near_shapes = accuracy.measure(model, sampling.draw(field, :judging_shapes, 100_000, 5))
  report = """
    Fitted 3,000 samples in 1 pass.
    Error in density (0 to 1) on 100,000 points each, never trained on:
      whole box    {error_text(in_box)}
      near shapes  {error_text(near_shapes)}

    """
  with_tool(() => {
    expect run_command("fit puff.cloud -o m --samples 3000 --passes 1 --seed 5")
      == CommandResult { stdout: report }
    expect read_file_bytes("m") == model_file.encode(model)
  })
}

test "drawing a full-sized window again gives the model that keeping its samples does" {
  set_time_limit(120s)

  // The second window is short, so the first one's samples are still there after its own.
  (field, count) = (Field.of(description.parse(puff)), 262_144 + 4100)
  samples = sampling.draw(field, :training, count, 5)
  var loads = List<Int>()
  kept = training.fit(field.bounds, count, 2, 5, (start, size, edit window) => {
    loads.push(start)
    window = gradient.Columns.of(samples[start..].first_items(size))
  })

  expect loads == [0, 262_144, 0, 262_144]
  expect train(field, count, 2, 5) == kept
}

// A large puff, and then some specks that no model could keep.
fn with_specks(count: Size) -> Text {
  "puff at 0 0 0 radius 100\n" + "puff at 150 90 90 radius 0.01\n".repeat(count)
}

test "fit saves the model, warns of ten lost shapes, and counts the rest" with scenarios {
  set_time_limit(120s)
  (count, last) = each(
    (1, ""),
    (10, ""),
    (11, "cloud: a b: warning: the model has lost most of 1 other shape\n"),
    (13, "cloud: a b: warning: the model has lost most of 3 other shapes\n"),
  )
  advice = "warning: the model has lost most of this shape; try more --samples, or make it thicker"
  warnings = List.filled_by(min(count, 10), at => "cloud: a b: line {at + 2}: {advice}\n")
  with_short_reports(() => {
    write_file("m", "the old model")
    write_file("a b", with_specks(count))
    fitted = run_command("fit 'a b' -o m --samples 3000 --passes 1")
    expect fitted.exit_code == 0 and fitted.stdout.starts_with("Fitted 3,000 samples")
    expect fitted.stderr == warnings.join("") + last
    expect model_file.decode(read_file_bytes("m") else []) succeeds
  })
}

test "a cloud that no training sample hits isn't taken for an empty sky" with scenarios {
  with_short_reports(() => {
    write_file("m", "the old model")
    write_file("hair", "wisp from 0 0 0 to 10 10 10 radius 0.01 rough 0\n")
    expect run_command("fit hair -o m --samples 1").exit_code == 0
  })
}

test "a fit that's refused leaves the files as they were" with scenarios {
  with_tool(() => {
    write_file("m", "the old model")
    write_file("bad", "\npuff at 0 0 0")
    write_file("sunk", "{puff}floor at 5")
    expect run_command("fit bad -o m") == refusal(1, "bad: line 2: `radius` is missing")
    expect run_command("fit sunk -o m") == refusal(1, "sunk: the whole cloud is below its floor")
    expect run_command("fit absent -o m") == refusal(2, "\"absent\": no such file or folder")
    expect run_command("fit puff.cloud -o ./puff.cloud")
      == refusal(2, "--out is the input file, which would be lost")
    expect read_file("m") == "the old model" and read_file("puff.cloud") == puff
  })
}

test "a stray carriage return is refused, and no model is saved" with scenarios {
  with_tool(() => {
    write_file("stray", "puff at 0 0 0 radius 1 # c\rpuff at 5 0 0 radius 1\n")
    expect run_command("fit stray -o m --samples 1")
      == refusal(1, "stray: line 1: a carriage return has to be followed by a line feed")
    expect read_file("m") is none
  })
}

test "an empty sky doesn't replace a model" with scenarios {
  set_time_limit(120s)
  sky = each(
    "{puff}hollow at 0 0 0 radius 3 rough 0\n",
    "puff at 0 0 0 radius 1 density 0\nwisp from 0 2 0 to 4 2 0 radius 0.3 density 0\n",
    "wisp from 0 0 0 to 4 4 0 radius 1\nfloor at 4.5\n",
  )
  with_short_reports(() => {
    write_file("m", "the old model")
    write_file("sky", sky)
    expect run_command("fit sky -o m --samples 1")
      == refusal(1, "sky: the description leaves no cloud")
    expect read_file("m") == "the old model"
  })
}

test "a fit that fills the disk says so, reports nothing and keeps the old model" with scenarios {
  with_short_reports(() => {
    write_file("m", "the old model")
    main_host().edit_disk(disk => { disk.free_bytes = 500_000 })
    expect run_command("fit puff.cloud -o m --samples 1 --passes 1")
      == refusal(2, "\"m\": the disk is full")
    expect read_file("m") == "the old model"
  })
}

test "whatever fails, the old model or the new one is there, and the description" with scenarios {
  set_time_limit(120s)
  with_short_reports(() => {
    write_file("m", "the old model")
    check_all_or_nothing("fit puff.cloud -o m --samples 1 --passes 1")
    expect read_file("puff.cloud") == puff
  })
}

// ---- render

// A model that's 1 long. The thinner it is, the smaller its shadow maps, and the quicker a test.
fn rod_model(thickness: F32) -> Model {
  var model = fixtures.random_model(1)
  model.bounds.high = model.bounds.low + vec3(1, thickness, thickness)
  model
}

fn thin_model() -> Model { rod_model(0.02) }

// Tests that run once for each fault need a box that's too thin to be fully stretched.
fn hair_model() -> Model { rod_model(0.00002) }

test "render passes on each option, and saves the picture" with scenarios {
  settings = render.Settings {
    width: 5,
    height: 3,
    view: :automatic(20),
    sun: Bearing { azimuth: -40, elevation: 9 },
    thickness: 30,
    exposure: 2,
    steps: 256,
  }

  with_tool(() => {
    write_file("m", model_file.encode(thin_model()))
    options = "--width 5 --height 3 --view 20 --sun -40 --elevation 9 --thickness 30 --exposure 2"
    expect run_command("render m -o p {options}") == CommandResult {}
    expect read_file_bytes("p") == png.encode(5, 3, render.picture(thin_model(), settings))
    alone = render.picture(thin_model(), render.Settings { ..settings, channels: :rgba })
    expect run_command("render m -o p {options} --transparent") == CommandResult {}
    expect read_file_bytes("p") == png.encode(5, 3, alone, :rgba)
    expect run_command("render m -o m")
      == refusal(2, "--out is the input file, which would be lost")
  })
}

test "render passes on a placed camera, whose angle is 40 by default" with scenarios {
  (option, fov) = each(("", 40.0), ("--fov 1", 1.0), ("--fov 170", 170.0))
  (eye, target) = (vectors.vec3(-2.1, 1.0, 0.0), vectors.vec3(-1.5, 1.01, 0.01))
  settings = render.Settings {
    width: 5,
    height: 3,
    view: :placed(Placement { eye, target, fov }),
    sun: Bearing { azimuth: 100, elevation: 4 },
    thickness: 120,
    exposure: 1,
    steps: 256,
  }

  with_tool(() => {
    write_file("m", model_file.encode(thin_model()))
    options = "--width 5 --height 3 --eye -2.1,1,0 --target -1.5,1.01,0.01 {option}"
    expect run_command("render m -o p {options}") == CommandResult {}
    expect read_file_bytes("p") == png.encode(5, 3, render.picture(thin_model(), settings))
  })
}

test "a camera that makes no sense is refused, by the names of its options" with scenarios {
  with_tool(() => {
    write_file("m", model_file.encode(thin_model()))
    write_file("p", "the old picture")
    for (options, names) in [
      ("--eye 1,2,3", "--eye --target"),
      ("--target 1,2,3", "--eye --target"),
      ("--eye 1,2,3 --target 1.0,2,3", "--eye --target"),
      ("--eye 0,0,0 --target -0,0,0", "--eye --target"),
      ("--fov 40", "--fov --eye --target"),
      ("--fov 40 --view 0", "--fov --eye --target"),
      ("--fov 40 --eye 1,2,3", "--fov --eye --target"),
      ("--eye -10,20,35 --target -10,20,30 --view 0", "--view --eye --target"),
      ("--target 1,2,3 --view 5", "--view --eye --target"),
      ("--eye 1,2 --target 0,0,0", "--eye"),
      ("--eye 1,2,3 --target 0,1.1e10,0", "--target"),
      ("--eye 1,2,3 --target 0,0,0 --fov 0.99999999", "--fov"),
      ("--eye 1,2,3 --target 0,0,0 --fov 170.000001", "--fov"),
      ("--eye 1,2,3 --target 0,0,0 --fov nan", "--fov"),
    ] {
      refused = run_command("render m -o p {options}")
      expect refused.exit_code == 2 and refused.stdout == ""
      for name in names.words() { expect refused.stderr.contains(name) }
      expect read_file("p") == "the old picture"
    }
  })
}

test "whatever fails, the old picture or the new one is there" with scenarios {
  set_time_limit(120s)
  file = model_file.encode(hair_model())
  options = each("", "--eye -2,1,1 --target -1.5,1,0 --transparent")
  with_tool(() => {
    write_file("m", file)
    write_file("p", "the old picture")
    check_all_or_nothing("render m -o p --width 2 --height 2 {options}")
  })
}

// ---- fit --preview

// These are quick to render, for the same reasons as `thin_model` and `hair_model`.
const thin_wisp = "wisp from 0 0 0 to 9 0 0 radius 0.02\n"
const hair_wisp = "wisp from 0 0 0 to 400 0 0 radius 0.01\n"

const fit_streak = "fit streak -o m --samples 1 --passes 1"

fn write_streak_and_old_outputs(streak: Str) {
  write_file("m", "the old model")
  write_file("streak", streak)
  write_file("p", "the old picture")
}

test "a preview is what render gives for the new model, and changes nothing else" with scenarios {
  set_time_limit(120s)
  with_short_reports(() => {
    write_streak_and_old_outputs(thin_wisp)
    (fitted, model) = (run_command("{fit_streak} --preview p"), read_file_bytes("m"))
    expect run_command("render m -o again --width 480 --height 270") == CommandResult {}
    expect read_file_bytes("p") == read_file_bytes("again")
    expect fitted.exit_code == 0 and run_command(fit_streak) == fitted
    expect read_file_bytes("m") == model
  })
}

test "a preview can't replace the description or the model" with scenarios {
  clash = "--preview is the same file as --out, so the model would be lost"
  with_short_reports(() => {
    write_streak_and_old_outputs(thin_wisp)
    expect run_command("{fit_streak} --preview ./streak")
      == refusal(2, "./streak: --preview is the input file, which would be lost")
    expect run_command("{fit_streak} --preview ./m") == refusal(2, "./m: {clash}")
    expect run_command("fit streak -o new --preview ./new") == refusal(2, "./new: {clash}")
    expect read_file("streak") == thin_wisp and read_file("m") == "the old model"
    expect read_file("new") is none
  })
}

test "a fit that saves no model leaves the old preview" with scenarios {
  with_short_reports(() => {
    write_streak_and_old_outputs(thin_wisp)
    write_file("bad", "puff at 0 0 0")
    expect run_command("fit bad -o m --preview p") == refusal(1, "bad: line 1: `radius` is missing")

    // There's room for a picture, but not for a model.
    main_host().edit_disk(disk => { disk.free_bytes = 500_000 })
    expect run_command("{fit_streak} --preview p") == refusal(2, "\"m\": the disk is full")
    expect read_file("m") == "the old model" and read_file("p") == "the old picture"
  })
}

test "a preview that fills the disk is named last, and the new model is kept" with scenarios {
  set_time_limit(120s)
  with_short_reports(() => {
    write_streak_and_old_outputs(thin_wisp)
    main_host().edit_disk(disk => { disk.free_bytes = model_file.file_size + 100_000 })
    (failed, model) = (run_command("{fit_streak} --preview p"), read_file_bytes("m"))
    expect read_file("p") == "the old picture"

    main_host().edit_disk(disk => { disk.free_bytes = 2 * model_file.file_size })
    fitted = run_command(fit_streak)
    stderr = "{fitted.stderr}cloud: \"p\": the disk is full\n"
    expect failed == CommandResult { exit_code: 2, stdout: fitted.stdout, stderr }
    expect read_file_bytes("m") == model
  })
}

// The two files aren't saved as one, so each is tried with the other already up to date.
test "whatever fails in a fit with a preview, each file is the old one or the new" with scenarios {
  set_time_limit(120s)
  stale = each("m", "p")
  with_short_reports(() => {
    write_streak_and_old_outputs(hair_wisp)
    expect run_command("{fit_streak} --preview p").exit_code == 0
    write_file(stale, "the old file")
    check_all_or_nothing("{fit_streak} --preview p")
    expect read_file("streak") == hair_wisp
  })
}

// ---- camera and density

test "camera prints the automatic camera for a view and a size, on one line" with scenarios {
  (options, view, width, height) =
    each(("", 0, 960, 540), ("--view -70 --width 30 --height 400", -70, 30, 400))
  model = fixtures.random_model(1)
  expected = camera.automatic_placement(model.bounds, F32(view), width, height)
  with_tool(() => {
    write_file("m", model_file.encode(model))
    eye = Point { at: expected.eye }
    expect run_command("camera m {options}")
      == CommandResult { stdout: "--eye {eye} --target 0,2,0.5 --fov {expected.fov}\n" }
  })
}

test "density prints the saved model's exact density" with scenarios {
  model = fixtures.random_model(1)
  with_tool(() => {
    write_file("m", model_file.encode(model))
    expect run_command("density m -1 2 0.5")
      == CommandResult { stdout: "{model.density(vec3(-1, 2, 0.5))}\n" }
    expect run_command("density m 50 0 0") == CommandResult { stdout: "0\n" }
  })
}
