// The lines that a LISTINGS file had at the start of the run.
//
// Intake can take hours, and the file may be written over meanwhile. Its size and time can't tell
// that from an append or a touch. So it's read through once at the start, for a digest of each
// piece, and a piece is only used later if it still has that digest.
import io
import sha256
import streams { LineReader }
import system

pub type Upload =
  | file(Snapshot)
  | stream(Path)  // a pipe or a device, which can be silent for any length of time
  | unreadable(io.Error)

// A file that can't be read is no failure here, since it's reported after the start's events.
pub fn open(path: Path) -> Upload {
  if io.stat(path)?.kind is not none | some(:file | :folder) { return :stream(path) }

  Upload.file(Snapshot.of(io.open(path))) catch e { :unreadable(e) }
}

type Piece { size: Size, digest: [u8; 32] }

fn Piece.of(bytes: [u8]) -> Piece { Piece { size: bytes.size, digest: sha256.sha256(bytes) } }

// The file stays open, so it doesn't matter what becomes of its name.
pub type Snapshot { file: io.File, pieces: List<Piece> }

fn Snapshot.of(take file: io.File) -> Snapshot {
  var pieces = List<Piece>()
  file.read_with(bytes => pieces.push(Piece.of(bytes))) catch io.Error { reason: :busy, .. } {
    fail file.error(:changed)  // It was cut short.
  }

  Snapshot { file, pieces }
}

// How far a snapshot has been read.
pub unique type Cursor { lines: LineReader, piece: Size = 0, offset: Int = 0 }

pub fn Cursor.new() -> Cursor { Cursor { lines: LineReader.new(system.no_limit) } }

const byte_order_mark = "\u{feff}"

// Like `io.Reader.read_line`, but it fails with `changed` if the line may not be as it was.
pub fn Snapshot.read_line(self, edit cursor: Cursor) -> List<u8>? {
  has_line = cursor.lines.next(() => {
    piece = try @pieces.get(cursor.piece)
    bytes = @file.read_exact(cursor.offset, piece.size) else fail @file.error(:changed)
    if Piece.of(bytes) != piece { fail @file.error(:changed) }

    cursor.piece += 1
    cursor.offset += piece.size
    bytes
  }) catch streams.LineTooLong(_) {
    panic("a line has no limit")
  }

  if not has_line { return none }
  line = cursor.lines.line()
  if cursor.lines.number == 1 and line.strip_prefix(byte_order_mark) is some(rest) { return rest }
  line
}
