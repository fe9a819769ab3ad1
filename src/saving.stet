// Saves the sheet and the key, both or neither, and never over a word list.
import file_changes
import file_details
import io
import ./options { Options }
import ./picture
import ./refusal { Refusal, bad_input, lost_output }

fn list_in_danger(path: Path) -> Refusal {
  bad_input("\"{path}\" may be a word list, so no picture is saved over it")
}

// A list can't be known by its name or its text, since it may be another week's, or have been
// changed in a pipe. So the only text that a picture may replace is another picture.
fn is_replaceable(path: Path) -> Bool {
  {
    stat = io.stat(path) else return true
    if stat.kind != :file or stat.size == 0 { return true }
    io.open(path).read_exact(0, picture.opening.size) is some(start)
      and start == picture.opening.bytes
  } catch e {
    fail lost_output(e)
  }
}

// This looks at both paths before anything is read, so that a slip in one doesn't change the other.
pub fn refuse_to_replace_lists(options: Options) {
  for path in [options.key?.path(), options.sheet?.path()].filter_map(path => path) {
    if not is_replaceable(path) { fail list_in_danger(path) }

    // An empty file is still a list if it's given as one.
    is_list = options.banned.any(file => io.is_same_file(file.path(), path)) catch e {
      fail bad_input("{e}")
    }

    if is_list { fail list_in_danger(path) }
  }
}

// A picture to save, and what its file held beforehand, if there was one.
pub data Output { path: Path, svg: Text, earlier: List<u8>? }

pub fn Output.new(path: Path, svg: Str) -> Output {
  Output { path, svg, earlier: contents_of(path) catch e { fail lost_output(e) } }
}

fn contents_of(path: Path) -> List<u8>? {
  stat = try io.stat(path)
  if stat.kind != :file { return none }
  if stat.size == 0 { List<u8>() } else { io.read(path) }
}

// If either picture can't be saved, both files are left as they were.
pub fn save_all(outputs: [Output]) {
  require outputs.size <= 2
  claim before save(output) {
    any given in outputs { identical(given, output) }
  }

  claim before save_around(output, _) {
    any given in outputs { identical(given, output) }
  }

  claim before restore(output) {
    any given in outputs { identical(given, output) }
  }

  claim never uses files except [files.read, save, save_around, restore]

  {
    if outputs is [sheet, key] {
      if save_around(sheet, key) or save_around(key, sheet) { return }
      refuse_one_file(sheet.path, key.path)
    }

    for output in outputs { save(output) }
  } catch refusal {
    // Even a draft that's been written in full can fail to take its file's place.
    var reasons = refusal.reasons
    for output in outputs {
      restore(output) catch e { reasons.push("the sheet and the key may not match now: {e}") }
    }

    fail Refusal { exit_code: refusal.exit_code, reasons }
  }
}

fn refuse_one_file(a: Path, b: Path) {
  if (are_one_file(a, b) catch e { fail lost_output(e) }) {
    fail bad_input("the key would overwrite the sheet, so neither was saved")
  }
}

fn are_one_file(a: Path, b: Path) -> Bool {
  if io.exists(a) or io.exists(b) { return io.is_same_file(a, b) }
  io.is_within(a, b) and io.is_within(b, a)
}

fn save(output: Output) {
  claim before io.save_or_print(out, _) {
    out == output.path and last is_replaceable(output.path) returned true
  }

  claim never uses files except [files.read, io.save_or_print]

  // A list may have been put here since the command began, as by `tee`.
  if not is_replaceable(output.path) { fail list_in_danger(output.path) }
  io.save_or_print(output.path, add => add(output.svg)) catch e { fail lost_output(e) }
}

// Writes a draft of `outer`, saves `inner`, and only then puts the draft in place. Returns false,
// and saves neither, if `outer` goes to a pipe or a device, which can't have a draft.
fn save_around(outer: Output, inner: Output) -> Bool {
  claim before file_changes.save_by_writer(path, _, _) {
    path == outer.path and last is_replaceable(outer.path) returned true
  }

  claim before file_changes.Writer.add(_, bytes) { bytes == outer.svg.bytes }
  claim never uses files except [
    files.read,
    file_changes.save_by_writer,
    file_changes.Writer.add,
    file_changes.Writer.sync,
    save,
  ]

  if not is_replaceable(outer.path) { fail list_in_danger(outer.path) }
  var has_draft = false
  {
    // A link to one of the standard streams is denied here.
    _ = file_details.resolve_link(outer.path) catch io.Error { reason: :denied, .. } {
      return false
    }

    file_changes.save_by_writer(outer.path, draft => {
      has_draft = true
      draft.add(outer.svg)
      draft.sync()
      refuse_one_file(outer.path, inner.path)
      save(inner)

      // Some names are only seen to be one file once it exists. And a list may have been put here
      // during a wait for a pipe.
      refuse_one_file(outer.path, inner.path)
      if not is_replaceable(outer.path) { fail list_in_danger(outer.path) }
    })
  } catch io.Error(e) {
    if has_draft or e.reason is not :invalid | :not_file { fail lost_output(e) }
  }

  has_draft
}

// Undoes a save, if it was made. A file that holds anything but this picture is left alone.
fn restore(output: Output) {
  claim before io.save(path, bytes, _) {
    path == output.path and bytes == output.earlier and last was_saved(output) returned true
  }

  claim before io.remove(path, _) {
    output.earlier is none
      and last was_saved(output) returned true
      and last file_details.resolve_link(output.path) returned target
      and target == path
  }

  claim never uses files except [files.read, io.save, io.remove]

  if not was_saved(output) { return }
  match output.earlier {
    some(bytes) => io.save(output.path, bytes)
    none => io.remove(file_details.resolve_link(output.path))
  }
}

fn was_saved(output: Output) -> Bool {
  now = contents_of(output.path) else return false
  now == output.svg.bytes and now != output.earlier
}
