// The two files in the --state folder. journal.jsonl has a line for each change, and only grows.
// journal.end says how much of it is saved, and is replaced once each batch of lines is on the
// disk.
//
// So a batch is saved whole or not at all. Whatever follows that end was interrupted, and is
// dropped. But any difference before it is damage, even in the last line or after a crash.
import crc
import io
import json { Json }
import ./change { Change }

data End { size: Size, checksum: u32 }

End is Json { is_saved = true }

fn End.extend(edit self, bytes: [u8]) {
  @size += bytes.size
  @checksum = crc.crc32c(@checksum, bytes)
}

pub table Problem | message: Str {
  in_use          | "another worker is using it"
  damaged         | "what's saved is damaged"
}

fn lines_in(folder: Path) -> Path { "{folder}/journal.jsonl" }

fn end_in(folder: Path) -> Path { "{folder}/journal.end" }

// A folder that this worker has to itself, and has read but not yet written.
pub unique type Locked { folder: Path, lock: io.Lock, end: End }

// Passes on each saved change, oldest first. Nothing that's saved is touched.
pub fn read<E>(folder: Path, replay: fn(Change) fails E | Problem | io.Error) -> Locked {
  io.make_folders(folder)
  lock = io.lock("{folder}/", 0s) catch io.Error { reason: :busy, .. } { fail Problem.in_use }
  end = read_end(folder)
  if end.size > 0 {
    if not has_file(lines_in(folder)) { fail Problem.damaged }
    file = io.open(lines_in(folder))
    var found = End { size: 0, checksum: 0 }
    file.read_with(max_bytes: end.size, piece => found.extend(piece))
    if found != end { fail Problem.damaged }

    file.reader(max_bytes: end.size).each_line(line => {
      replay(json.decode_saved<Change>(line) catch _ { fail Problem.damaged })
    })
  }

  Locked { folder, lock, end }
}

// Opening a named pipe would wait forever.
fn has_file(path: Path) -> Bool {
  found = io.stat(path) else return false
  if found.kind is not :file { fail Problem.damaged }
  true
}

fn read_end(folder: Path) -> End {
  if not has_file(end_in(folder)) {
    // An end is saved before the first line is.
    if io.stat(lines_in(folder)) is some(lines) and lines.size > 0 { fail Problem.damaged }
    return End { size: 0, checksum: 0 }
  }

  saved = io.read(end_in(folder))
  end = json.decode_saved<End>(saved) catch _ { fail Problem.damaged }
  if end.size == 0 and end.checksum != 0 { fail Problem.damaged }
  end
}

pub unique type Journal { locked: Locked, lines: io.Appender }

pub fn Locked.open(take self) -> Journal {
  var lines = io.open_appender(lines_in(@folder), wait: 0s)
  lines.cut_to(@end.size)
  var journal = Journal { locked: self, lines }

  // The last worker may have been killed before its end was durable, and this one will build on it.
  journal.add([])
  journal
}

pub fn Journal.folder_name(self) -> Text { @locked.folder.display() }

// The changes survive a power cut once this returns. After a failure, don't call it again.
pub fn Journal.add(edit self, changes: [Change]) {
  claim before io.save(_, _, _) { io.Appender.sync returned _ }
  claim if succeeds { io.save returned _ }

  var batch = ""
  for made in changes { batch.add("{json.encode(made)}\n") }
  @lines.add(batch)
  @lines.sync()
  @locked.end.extend(batch)
  io.save(end_in(@locked.folder), "{json.encode(@locked.end)}\n")
}
