// Saves the sheet and the key, both or neither, and never over a word list.
import file_changes
import file_details
import io
import ./options { Options }
import ./picture
import ./refusal { Refusal, bad_input, lost_output }

// A picture to save, and what its file held beforehand, if there was one.
pub data Output { path: Path, svg: Text, earlier: List<u8>? }

pub fn Output.new(path: Path, svg: Str) -> Output {
  Output { path, svg, earlier: contents_of(path) catch e { fail lost_output(e) } }
}

// If either picture can't be saved, both files are left as they were.
pub fn save_pictures(sheet: Output?, key: Output?) {
  claim before save(output) { is_either(output, sheet, key) }
  claim before save_with_draft(output, _) { is_either(output, sheet, key) }
  claim before restore(output) { is_either(output, sheet, key) }
  claim never uses files except [files.read, save, save_with_draft, restore]

  {
    match (sheet, key) {
      (some(first), some(second)) => save_both(first, second)
      (some(only), none) | (none, some(only)) => save(only)
      (none, none) => {}
    }
  } catch refusal {
    // Even a draft that's been written in full can fail to take its file's place.
    var reasons = refusal.reasons
    for given in [sheet, key] {
      output = given else continue
      restore(output) catch e { reasons.push("the sheet and the key may not match now: {e}") }
    }

    fail Refusal { exit_code: refusal.exit_code, reasons }
  }
}

spec fn is_either(output: Output, sheet: Output?, key: Output?) -> Bool {
  (sheet is some(given) and identical(given, output))
    or (key is some(given) and identical(given, output))
}

// The three ways to save two pictures

// The path leads to a pipe or a device, which takes each byte as it's written.
data NoDraft {}

fn save_both(sheet: Output, key: Output) {
  // Usually the sheet waits as a draft until the key has been saved.
  save_with_draft(drafted: sheet, other: key) catch NoDraft(_) {
    // The sheet can't wait, so the key waits for it.
    save_with_draft(drafted: key, other: sheet) catch NoDraft(_) {
      // Neither can wait.
      save_in_turn(sheet, key)
    }
  }
}

// Writes a draft of one picture, saves the other, and only then puts the draft in place. If it
// fails with NoDraft, it has saved neither.
fn save_with_draft(drafted: Output, other: Output) {
  claim before file_changes.save_by_writer(path, _, _) {
    path == drafted.path and last is_replaceable(drafted.path) returned true
  }

  claim before file_changes.Writer.add(_, bytes) { bytes == drafted.svg.bytes }
  claim never uses files except [
    files.read,
    file_changes.save_by_writer,
    file_changes.Writer.add,
    file_changes.Writer.sync,
    save,
  ]

  refuse_if_list(drafted.path)
  fail_if_linked_to_stream(drafted.path)
  var has_begun = false
  file_changes.save_by_writer(drafted.path, draft => {
    has_begun = true
    draft.add(drafted.svg)
    draft.sync()
    refuse_one_file(drafted.path, other.path)
    save(other)

    // Some names are only seen to be one file once it exists. And a list may have been put here
    // during a wait for a pipe.
    refuse_one_file(drafted.path, other.path)
    refuse_if_list(drafted.path)
  }) catch io.Error(e) {
    if not has_begun and is_not_a_file(e) { fail NoDraft {} }
    fail lost_output(e)
  }
}

// A link to a standard stream can look like a file, but following it is denied.
fn fail_if_linked_to_stream(path: Path) {
  _ = file_details.resolve_link(path) catch e {
    if e.reason is :denied or is_not_a_file(e) { fail NoDraft {} }
    fail lost_output(e)
  }
}

// A save by way of a draft gives the first reason for a device, and the second for a pipe.
fn is_not_a_file(error: io.Error) -> Bool { error.reason is :invalid | :not_file }

fn save_in_turn(sheet: Output, key: Output) {
  refuse_one_file(sheet.path, key.path)
  save(sheet)
  save(key)
}

fn save(output: Output) {
  claim before io.save_or_print(out, _) {
    out == output.path and last is_replaceable(output.path) returned true
  }

  claim never uses files except [files.read, io.save_or_print]

  // A list may have been put here since the command began, as by `tee`.
  refuse_if_list(output.path)
  io.save_or_print(output.path, add => add(output.svg)) catch e { fail lost_output(e) }
}

// What a picture mustn't replace

// This looks at both paths before anything is read, so that a slip in one doesn't change the other.
pub fn refuse_to_replace_lists(options: Options) {
  for path in [options.key?.path(), options.sheet?.path()].filter_map(path => path) {
    refuse_if_list(path)

    // An empty file is still a list if it's given as one.
    is_list = options.banned.any(file => io.is_same_file(file.path(), path)) catch e {
      fail bad_input("{e}")
    }

    if is_list { fail list_in_danger(path) }
  }
}

fn refuse_if_list(path: Path) {
  claim if succeeds { last is_replaceable(path) returned true }

  if not is_replaceable(path) { fail list_in_danger(path) }
}

// A list can't be known by its name or its text, since it may be another week's, or have been
// changed in a pipe. So the only text that a picture may replace is another picture.
fn is_replaceable(path: Path) -> Bool {
  {
    stat = io.stat(path) else return true
    if stat.kind != :file or stat.size == 0 { return true }
    io.open(path).read_exact(0, picture.opening.size) is some(start)
      and start == picture.opening.bytes
  } catch e {
    fail lost_output(e)
  }
}

fn list_in_danger(path: Path) -> Refusal {
  bad_input("\"{path}\" may be a word list, so no picture is saved over it")
}

fn refuse_one_file(a: Path, b: Path) {
  if (are_one_file(a, b) catch e { fail lost_output(e) }) {
    fail bad_input("the key would overwrite the sheet, so neither was saved")
  }
}

fn are_one_file(a: Path, b: Path) -> Bool {
  if io.exists(a) or io.exists(b) { return io.is_same_file(a, b) }
  io.is_within(a, b) and io.is_within(b, a)
}

// Undoing a save

// A file that holds anything but this picture is left alone.
fn restore(output: Output) {
  claim before io.save(path, bytes, _) {
    path == output.path and bytes == output.earlier and last was_saved(output) returned true
  }

  claim before io.remove(path, _) {
    output.earlier is none
      and last was_saved(output) returned true
      and last file_details.resolve_link(output.path) returned target
      and target == path
  }

  claim never uses files except [files.read, io.save, io.remove]

  if not was_saved(output) { return }
  match output.earlier {
    some(bytes) => io.save(output.path, bytes)
    none => io.remove(file_details.resolve_link(output.path))
  }
}

fn was_saved(output: Output) -> Bool {
  now = contents_of(output.path) else return false
  now == output.svg.bytes and now != output.earlier
}

fn contents_of(path: Path) -> List<u8>? {
  stat = try io.stat(path)
  if stat.kind != :file { return none }
  if stat.size == 0 { List<u8>() } else { io.read(path) }
}
