// The rules for saving a catalog: what `pack` may replace, and what `lighten` has to leave alone.
import error
import file_trees
import io
import ./catalog

// Returns false if the name is taken, even by an empty file or a link.
fn save_if_free(out: Path, file: [u8]) -> Bool {
  io.save_new(out, file) catch io.Error { reason: :exists, .. } { return false }
  true
}

// ## A catalog that's packed from scans

// `save_packed` would refuse the same files, but only after all the scans had been read.
pub fn check_before_packing(out: Path, may_replace: Bool) {
  stat = io.stat(out) else return
  if stat.kind is not :file { fail not_a_catalog(out) }
  check_replaceable(out, io.reader(out).next() else [], may_replace)
}

// A catalog can't bring back the scans, and may be all that's left of them, so a slip on the
// command line mustn't replace either. This goes by what's there as it saves, since the file may
// have been filled while `pack` was reading.
pub fn save_packed(out: Path, file: [u8], may_replace: Bool) {
  claim never uses files except [io.save_new, io.update]
  claim io.save_new.calls.size <= 1 and io.update.calls.size <= 1
  claim succeeds == (io.save_new returned _ or io.update returned _)
  claim before io.save_new(path, bytes, _) {
    path == out and bytes == file and io.update never called
  }

  claim before io.update(path, _, _, _) { path == out and not (io.save_new returned _) }

  // An update would lose a file that takes a free name in the instant before its rename.
  if not may_replace and save_if_free(out, file) { return }

  io.update(out, had => {
    claim if had is some(bytes) and bytes.size > 0 {
      succeeds
        == (may_replace and (bytes.starts_with("PRLS\u{1}") or bytes.starts_with("PRLS\u{2}")))
    } else {
      succeeds
    }

    claim if succeeds { result == file }

    check_replaceable(out, had else [], may_replace)
    copy file
  })
}

// `start` is the first bytes of the file.
fn check_replaceable(out: Path, start: [u8], may_replace: Bool) {
  if start.is_empty() { return }
  if not catalog.has_signature(start) { fail not_a_catalog(out) }
  if not may_replace {
    fail error.other(
      "{out} is already a catalog, so it's been left alone. To replace it, give --replace"
    )
  }
}

fn not_a_catalog(out: Path) -> error.Error {
  error.other("{out} exists and isn't a catalog, so it's been left alone")
}

// ## A lighter copy

pub fn check_before_copying(input: Path?, out: Path) {
  if input is some(source) and is_named_like_leftover(source) {
    fail error.other(
      "{source} is named like a save's leftover, which a later save may remove, so rename it first"
    )
  }

  // `save_copy` would refuse this too, but only after all the work.
  if io.exists(out) { fail already_exists(out) }
}

pub fn save_copy(out: Path, file: [u8]) {
  if not save_if_free(out, file) { fail already_exists(out) }
}

// A killed save may leave a whole catalog in a hidden file, which the next save to its name
// removes.
fn is_named_like_leftover(path: Path) -> Bool {
  name = path.name() else return false

  // Stet has names for unfinished folders too, but no save of a file removes those.
  file_trees.is_unfinished(name.bytes) and name.bytes.ends_with_no_case_ascii(".saving~")
}

fn already_exists(out: Path) -> error.Error {
  error.other("{out} already exists, so it's been left alone")
}
