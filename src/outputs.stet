// The rules on where a command's files may go. None may replace the input or another output, or
// share a stream with a message.
part of main

fn check_out(input: Path, out: Path) { check_output(input, out, "--out", prefix: "") }

fn check_preview(input: Path, out: Path, preview: Path) {
  prefix = "{preview}: "
  check_output(input, preview, "--preview", prefix)
  if not is_spelled_dev_null(preview) and is_same_place(out, preview) {
    fail bad_options("{prefix}--preview is the same file as --out, so the model would be lost")
  }
}

fn check_fit_outputs(input: Path, out: Path, preview: Path?) {
  check_out(input, out)

  // A preview that can't even be looked at mustn't stop the fit. It fails when it's saved.
  if preview is some(path) {
    check_preview(input, out, path) catch io.Error(_) {}
  }
}

// These rules hold for every output. `prefix` starts the message that says it's the input.
fn check_output(input: Path, output: Path, option: Str, prefix: Str) {
  // Stet's runtime may print advice there at any time, even if the tool has nothing to say.
  if is_standard_error(output) and not leads_to_dev_null(output) {
    fail bad_options("{option} is where standard error goes, so a message could damage it")
  }

  if io.is_same_file(input, output) {
    fail bad_options("{prefix}{option} is the input file, which would be lost")
  }
}

// The report would damage a file that goes to standard output. Call this before saving, which gives
// a plain file a new identity.
fn stream_for_report(out: Path, preview: Path?) -> Stream {
  if takes_standard_output(out) { return :stderr }
  path = preview else return :stdout

  // A preview that can't be looked at won't be written anywhere.
  is_taken = takes_standard_output(path) catch io.Error(_) { false }
  if is_taken { :stderr } else { :stdout }
}

fn takes_standard_output(output: Path) -> Bool {
  not is_spelled_dev_null(output) and io.is_same_file(output, "/dev/stdout")
}

// /dev/tty leads to the terminal, though it's a file of its own.
fn is_standard_error(output: Path) -> Bool {
  io.is_same_file(output, standard_error())
    or ("{output}" == "/dev/tty" and Terminal.is_terminal(:error))
}

// Unlike `is_same_file`, `is_within` can compare the names of files that aren't there yet.
fn is_same_place(first: Path, second: Path) -> Bool {
  io.is_same_file(first, second) or (io.is_within(first, second) and io.is_within(second, first))
}

// Whether the user has asked for an output to be thrown away. That has to go by the spelling, since
// after `> /dev/null`, /dev/stdout is the same file. `-o /dev/stdout` still takes the stream then,
// and moves the report to standard error, while `-o /dev/null` doesn't.
fn is_spelled_dev_null(output: Path) -> Bool { "{output}" == "/dev/null" }

// Whether an output does get thrown away, so that no message can damage it. Any name will do for
// that, which lets `-o /dev/stdout > /dev/null 2>&1` work.
fn leads_to_dev_null(output: Path) -> Bool { io.is_same_file(output, null_device()) }

fn standard_error() -> Path { "/dev/stderr" }

fn null_device() -> Path { "/dev/null" }
