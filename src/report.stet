// Judges a new model, and tells the user how well it fits.
part of main

// Any more lost shapes are only counted.
const max_warnings = 10

type Findings {
  point_count: Size,  // for each of the two errors
  in_box: Accuracy,
  near_shapes: Accuracy,
  lost_lines: List<Int>,
}

fn judge(model: Model, field: Field, point_count: Size, seed: u32) -> Findings {
  Findings {
    point_count,
    in_box: accuracy.measure(model, sampling.draw(field, :judging_box, point_count, seed)),
    near_shapes: accuracy.measure(model, sampling.draw(field, :judging_shapes, point_count, seed)),
    lost_lines: accuracy.lost_lines(model, field),
  }
}

fn print_report(stream: Stream, options: Fit, findings: Findings) {
  samples = options.samples.with_noun("sample", "samples")
  passes = options.passes.with_noun("pass", "passes")
  points = findings.point_count.with_commas()
  stream.print("Fitted {samples} in {passes}.")
  stream.print("Error in density (0 to 1) on {points} points each, never trained on:")
  stream.print("  whole box    {error_text(findings.in_box)}")
  stream.print("  near shapes  {error_text(findings.near_shapes)}")
}

fn error_text(error: Accuracy) -> Text {
  (rms, baseline) = (error.rms.to_fixed(4), error.baseline_rms.to_fixed(4))
  "rms {rms}  worst {error.worst.to_fixed(4)}  (a constant guess has rms {baseline})"
}

fn print_warnings(source: Path, lost_lines: [Int]) {
  for warning in warnings_of(lost_lines) {
    Stream.stderr.print("cloud: {system.unquoted_line("{source}: {warning}")}")
  }
}

fn warnings_of(lost_lines: [Int]) -> List<Text> {
  loss = "warning: the model has lost most of"
  var warnings = lost_lines.first_items(max_warnings)
    .map(line => "line {line}: {loss} this shape; try more --samples, or make it thicker")
  others = lost_lines.size - warnings.size
  if others > 0 {
    warnings.push("{loss} {others.with_noun("other shape", "other shapes")}")
  }

  warnings
}

type Stream = stdout | stderr

fn Stream.print(self, line: Str) {
  match self {
    :stdout => Console.print(line)
    :stderr => if Stderr.write("{line}\n") is :failed(_) {
      fail Failure { exit_code: 101, message: "standard error can't be written" }
    }
  }
}
