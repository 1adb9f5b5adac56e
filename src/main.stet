// The command line, and the only module that touches files.
part outputs, report

import cli
import io
import shading { Vec3, vec3 }
import system
import unix { Stderr }
import ./accuracy { Accuracy }
import ./camera { Viewpoint }
import ./description
import ./field { Field }
import ./model { Model }
import ./model_file
import ./placement { Fov, Placement, Point }
import ./png
import ./ray { Bearing }
import ./render
import ./sampling
import ./training

// A ray's steps are a little shorter than the finest grid's cells.
const render_steps = 256

// The defaults of `render`, which `camera` and a preview have to agree with.
const default_width = 960
const default_height = 540
const default_view: F32 = 0
const default_sun: F32 = 100
const default_elevation: F32 = 4
const default_thickness: F32 = 120
const default_exposure: F32 = 1

const preview_settings = render.Settings {
  width: 480,
  height: 270,
  view: :automatic(default_view),
  sun: Bearing { azimuth: default_sun, elevation: default_elevation },
  thickness: default_thickness,
  exposure: default_exposure,
  steps: render_steps,
}

// Files only change by a save that's all or nothing, and they're only read whole.
claim never uses files except [io.read, io.is_same_file, io.is_within, io.save]

// A save comes after the input has been read, and found not to be the file that's saved.
claim before io.save(saved, _) {
  io.read returned _
    and every io.read(input, _) returned _ { io.is_same_file(input, saved) returned false }
}

// A file is only saved once it's known that standard error doesn't go there, or that it's
// /dev/null.
claim before io.save(saved, _) {
  io.is_same_file(saved, standard_error()) returned false
    or io.is_same_file(saved, null_device()) returned true
}

// Every save is durable.
claim before io.save(_, _, durable) { durable }

// No save replaces an earlier one. The two are compared once the earlier file is there.
claim before io.save(saved, _) {
  is_spelled_dev_null(saved)
    or after io.save(earlier, _) returned _ { io.is_same_file(earlier, saved) returned false }
}

// What's saved is a whole model or picture.
claim before io.save(_, bytes) {
  any model_file.encode(_) returned file { file == bytes }
    or any png.encode(_, _, _, _) returned file { file == bytes }
}

// A model only learns from what `train` loads, and is judged on points that can't be among those.
claim never uses training.fit except [train]

claim before accuracy.measure(_, samples) {
  every sample in samples { not sampling.is_kept_for(:training, sample.point.x) }
}

// No model is made of a field that's clear everywhere.
claim before train(field, _, _, _) {
  any point: Vec3 { field.density(point) > 0 }
}

// Sculpts a cloud, fits it into small hash grids, and renders it at sunset.
type Command =
  | fit(description: cli.File, Fit)  // fit a model to a description, and report its error
  | render(model: cli.File, Render)  // render a model to a PNG file
  | camera(model: cli.File, Shot)    // print the automatic camera, as options for render
  // print the density at a point
  | density(model: cli.File, x: Coordinate, y: Coordinate, z: Coordinate)

data Fit {
  out: cli.File,                     // where to save the model
  preview: cli.File?,                // where to save a 480x270 picture of the new model, too
  samples: SampleCount = 4_000_000,  // how many points to train on
  passes: Passes = 4,                // how many times to go through them
  seed: u32 = 0,                     // chooses the points and the starting weights
}

data Render {
  out: cli.File,  // where to save the picture
  width: Pixels = default_width,  // in pixels
  height: Pixels = default_height,  // in pixels
  sun: Azimuth = default_sun,  // where the sun is: 0 is towards -z, and 90 towards +x
  elevation: Elevation = default_elevation,  // how high the sun is
  view: Azimuth?,  // which way the automatic camera faces, measured as for --sun (0 by default)
  eye: Point?,  // where to place the camera, in the description's units
  target: Point?,  // the point at the picture's center, for --eye
  fov: Fov?,  // the angle from the picture's top to its bottom, for --eye (40 by default)
  thickness: Factor = default_thickness,  // how strongly the cloud blocks light
  exposure: Factor = default_exposure,  // multiplies the brightness
  transparent: Bool,  // draw the cloud alone, with alpha in place of the sky and the sea
}

data Shot {
  width: Pixels = default_width,  // of the picture, in pixels
  height: Pixels = default_height,  // of the picture, in pixels
  view: Azimuth = default_view,  // which way the camera faces: 0 is towards -z, and 90 towards +x
}

Command is cli.Cli
Fit is cli.Cli { out as "-o --out MODEL", preview as "--preview PNG" }
Shot is cli.Cli { view as "--view DEGREES" }

Render is cli.Cli {
  out as "-o --out PNG",
  sun as "--sun DEGREES",
  elevation as "--elevation DEGREES",
  view as "--view DEGREES",
  eye as "--eye X,Y,Z",
  target as "--target X,Y,Z",
  fov as "--fov DEGREES"
}

type Coordinate = F32 where it.is_finite(), "has to be a finite number"
type SampleCount = Int where 1 <= it <= 100_000_000
type Passes = Int where 1 <= it <= 1000
type Pixels = Int where 1 <= it <= 16_384
type Azimuth = F32 where -360 <= it <= 360, "has to be from -360 to 360"
type Elevation = F32 where 0 <= it <= 90, "has to be from 0 to 90"
type Factor = F32 where 0 < it <= 10_000, "has to be above 0, and at most 10000"

// A mistake in a file's contents exits with 1, and trouble with the files themselves with 2.
type Failure { exit_code: u8, message: Text }

fn fit(source: Path, out: Path, options: Fit, judging_count: Size) {
  // A picture is only made of the model that has been saved, and at the preview's size.
  claim before render.picture(shown, settings) {
    settings.width == 480
      and settings.height == 270
      and any model_file.encode(model) returned file {
        identical(model, shown) and io.save(out, file) returned _
      }
  }

  // Success never leaves the last fit's picture in place of a preview.
  claim if succeeds and options.preview is some(preview) {
    any png.encode(_, _, _, _) returned file { io.save(preview.path(), file) returned _ }
  }

  preview = options.preview?.path()
  check_fit_outputs(source, out, preview)
  report_stream = stream_for_report(out, preview)

  field = read_field(source)
  model = train(field, options.samples, options.passes, options.seed)
  findings = judge(model, field, judging_count, options.seed)

  // The old model is only replaced once all the work is done.
  save_model(out, model)

  // The preview comes before the report, which ends the program if nobody is reading it.
  preview_failure = if preview is some(path) { try_preview(source, out, path, model) } else { none }
  print_report(report_stream, options, findings)
  print_warnings(source, findings.lost_lines)
  if preview_failure is some(failure) { fail failure }
}

fn save_model(out: Path, model: Model) {
  claim before io.save(_, bytes) { model_file.decode(bytes) returned _ }

  file = model_file.encode(model)
  _ = model_file.decode(file) catch _ { panic("training keeps a model's numbers finite") }
  io.save(out, file)
}

// Returns its failure, which has to wait until the report and the warnings have been printed.
fn try_preview(source: Path, out: Path, preview: Path, model: Model) -> Failure? {
  {
    // Some names only turn out to be the model's once it's there, such as a link to it.
    check_preview(source, out, preview)
    save_picture(preview, model, preview_settings)
  } catch e {
    return match e {
      Failure(failure) => failure
      io.Error(error) => Failure { exit_code: 2, message: "{error}" }
    }
  }

  none
}

fn train(field: Field, samples: SampleCount, passes: Passes, seed: u32) -> Model {
  claim never uses sampling.draw
  claim before sampling.Source.load(from, _, _, _) { from.purpose() is :training }

  var source = sampling.Source.new(field, :training, samples, seed)
  training.fit(field.bounds, samples, passes, seed, (start, size, edit window) => {
    source.load(start, size, edit window)
  })
}

fn render_to_file(source: Path, out: Path, options: Render) {
  check_out(source, out)
  settings = settings_of(options)
  save_picture(out, read_model(source), settings)
}

fn save_picture(out: Path, model: Model, settings: render.Settings) {
  pixels = render.picture(model, settings)
  io.save(out, png.encode(settings.width, settings.height, pixels, settings.channels))
}

fn settings_of(options: Render) -> render.Settings {
  render.Settings {
    width: options.width,
    height: options.height,
    view: viewpoint_of(options),
    sun: Bearing { azimuth: options.sun, elevation: options.elevation },
    thickness: options.thickness,
    exposure: options.exposure,
    steps: render_steps,
    channels: if options.transparent { :rgba } else { :rgb },
  }
}

fn viewpoint_of(options: Render) -> Viewpoint {
  claim succeeds == match (options.eye, options.target) {
    (none, none) => options.fov is none
    (some(eye), some(target)) => eye.at != target.at and options.view is none
    else => false
  }

  if options.view is not none and (options.eye else options.target) is not none {
    fail bad_options("--view can't be used with --eye or --target")
  }

  match (options.eye, options.target, options.fov) {
    (none, none, none) => :automatic(options.view else default_view)
    (some(eye), some(target), fov) => {
      if eye == target {
        fail bad_options("--eye and --target can't be the same point")
      }

      :placed(Placement { eye: eye.at, target: target.at, fov: fov else 40 })
    }
    (_, _, some(_)) => fail bad_options("--fov needs both --eye and --target")
    (_, _, none) => fail bad_options("--eye and --target need each other")
  }
}

fn print_camera(source: Path, shot: Shot) {
  found = camera.automatic_placement(read_model(source).bounds, shot.view, shot.width, shot.height)
  (eye, target) = (Point { at: found.eye }, Point { at: found.target })
  Console.print("--eye {eye} --target {target} --fov {found.fov}")
}

fn read_field(path: Path) -> Field {
  source = io.read(path)
  field = Field.of(description.parse(source)) catch e { fail bad_file(path, "{e}") }
  if not field.has_cloud() { fail bad_file(path, "the description leaves no cloud") }
  field
}

fn read_model(path: Path) -> Model {
  // A huge file is refused without being read.
  file = io.read(
    path,
    max_bytes: 2 * model_file.file_size,
  ) catch io.Error { reason: :too_large, .. } {
    fail bad_file(path, "it's too large to be a cloud model")
  }

  model_file.decode(file) catch refusal { fail bad_file(path, "{refusal.reason}") }
}

fn bad_options(message: Str) -> Failure { Failure { exit_code: 2, message } }

fn bad_file(path: Path, problem: Str) -> Failure {
  Failure { exit_code: 1, message: "{path}: {problem}" }
}

fn run(command: Command, judging_count: Size) {
  // Only --out and --preview are saved, and neither is the file that the command names first.
  claim before io.save(saved, _) {
    match command {
      :fit(input, options) => is_other_file(input, options.out, saved)
        or (options.preview is some(preview) and is_other_file(input, preview, saved))
      :render(input, options) => is_other_file(input, options.out, saved)
      :camera(_, _) | :density(_, _, _, _) => false
    }
  }

  // There's one save at most, and one more for a preview.
  claim io.save.calls.size <= if command is :fit(_, Fit { preview: some(_), .. }) { 2 } else { 1 }

  // A camera that's refused costs no picture.
  claim before io.save(_, _) {
    if command is :render(_, options) { viewpoint_of(options) returned _ }
  }

  match command {
    :fit(source, options) => fit(source.path(), options.out.path(), options, judging_count)
    :render(file, options) => render_to_file(file.path(), options.out.path(), options)
    :camera(file, shot) => print_camera(file.path(), shot)
    :density(file, x, y, z) => Console.print("{read_model(file.path()).density(vec3(x, y, z))}")
  }
}

spec fn is_other_file(input: cli.File, out: cli.File, saved: Path) -> Bool {
  saved == out.path() and io.is_same_file(input.path(), saved) returned false
}

fn main() -> u8 { run_tool(judging_count: 100_000) }

// Each line of a fit's report is measured on `judging_count` unseen points.
fn run_tool(judging_count: Size) -> u8 {
  command = cli.read<Command>("cloud") catch e { return cli.report(e) }
  run(command, judging_count) catch e {
    return match e {
      Failure(failure) =>
        io.report(failure.exit_code, "cloud: {system.unquoted_line(failure.message)}")
      io.Error(error) => io.report(2, "cloud: {error}")
    }
  }

  0
}
