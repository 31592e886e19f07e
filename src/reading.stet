// Reads the files of keys and of misses, and refuses those that can't be used.
import cli
import cores
import io
import ./keys { Keys, Notation, Radix }
import ./lines { Joiner, Piece }
import ./texts { Misreading, Texts }

// Input that can't be used, with the message for the user.
pub data BadInput { message: Text }

// If there's no file of misses, they're made up.
pub data Files { keys: InputFile, misses: InputFile? }

// Standard input has no path. The name is for messages.
pub type InputFile { path: Path?, name: Text }

pub fn InputFile.named(file: cli.File) -> InputFile {
  InputFile { path: file.path(), name: "{file.text()}" }
}

pub fn InputFile.standard() -> InputFile { InputFile { path: none, name: "standard input" } }

fn InputFile.no_keys(self) -> BadInput { BadInput { message: "{@name} has no keys" } }

pub fn InputFile.no_misses(self) -> BadInput {
  BadInput { message: "every key in {@name} is in the table, so none can miss" }
}

// Returns the keys, and a warning if they were probably meant to be read another way.
pub fn InputFile.read_texts(self, ignore_case: Bool) -> (Texts, Text?) {
  bytes = io.reader_or_stdin(@path).read_all() catch e { fail BadInput { message: "{e}" } }
  given = Texts.of(texts.lines_in(bytes), ignore_case)
  if given.distinct.is_empty() { fail @no_keys() }
  (given, Misreading.of(bytes).map(found => "{@name} {found.message}"))
}

pub fn InputFile.read_integers(self, radix: Radix) -> (Keys, Notation) {
  (given, notation) = read_pieces(@path, radix).finish() catch e {
    fail match e {
      lines.BadLine(bad) => BadInput {
        message: "{@name}, line {bad.number}: {bad.problem.message}",
      }
      io.Error(error) => BadInput { message: "{error}" }
    }
  }

  if given.count() == 0 { fail @no_keys() }
  (Keys.of(given), notation)
}

pub const piece_bytes = 1 << 19

// The pieces are parsed on all cores. Those of a long file are read there too. The path is opened
// only once, since it may name another file by the next time.
fn read_pieces(path: Path?, radix: Radix) -> Joiner {
  named = path else return read_stream(io.stdin(), radix)
  file = io.open(named)
  input = file.reader()
  if input.size() is some(size) and size > piece_bytes { return read_long_file(file, size, radix) }

  read_stream(input, radix)
}

fn read_stream(take input: io.Reader, radix: Radix) -> Joiner {
  (joiner, _) = cores.fold_stream(
    input,
    next_piece,
    :in_order,
    Joiner(radix),
    bytes => Piece.of(bytes, radix),
    (edit joiner, take piece) => joiner.add(piece),
  )

  joiner
}

fn next_piece(edit input: io.Reader) -> List<u8>? {
  var bytes = try input.next()
  while bytes.size < piece_bytes and input.next() is some(more) { bytes.extend(more) }
  bytes
}

fn read_long_file(file: io.File, size: Size, radix: Radix) -> Joiner {
  cores.fold(
    List.filled_by(size.ceil_div(piece_bytes), index => index * piece_bytes),
    :in_order,
    Joiner(radix),
    at => {
      // If the file has become shorter, someone is writing it.
      bytes = file.read_exact(at, min(piece_bytes, size - at)) else fail file.error(:busy)
      Piece.of(bytes, radix)
    },
    (edit joiner, take piece) => joiner.add(piece),
  )
}
