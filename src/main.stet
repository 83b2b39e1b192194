// The command line, and all of the program's reading and writing.

import cli
import io
import ./batches
import ./fields { Skip }
import ./frames { Damage }
import ./head { Head, LineCount }
import ./pack
import ./records { Record }
import ./rows { Row }
import ./self_check
import ./summary
import ./unpack

// All that it writes is standard output or a save that's all or nothing, and only once that output
// was found not to be the input.
claim never uses files except [files.read, io.save_or_print]

claim before io.save_or_print(written, _) { is_input(out: written) returned false }

// Shrinks a laser scan, written as lines of x, y and z, and restores it exactly.
type Command =
  | pack(Packing)      // turn a scan into an archive
  | unpack(Unpacking)  // turn an archive back into its scan, or just its start with --first N
  | info(Files)        // check an archive, and describe the scanners that were recovered

data Files {
  input: cli.FileOrDash?,  // what to read, in place of standard input
  out: cli.FileOrDash?,    // where to write, in place of standard output
}

data Packing {
  input: cli.FileOrDash?,  // what to read, in place of standard input
  out: cli.FileOrDash?,    // where to write, in place of standard output
  skip: Skip = 0,          // how many fields come before x, such as a point number
}

data Unpacking {
  input: cli.FileOrDash?,  // what to read, in place of standard input
  out: cli.FileOrDash?,    // where to write, in place of standard output
  first: LineCount?,       // write only the first N lines
}

Command is cli.Cli
Packing is cli.Cli { input as "FILE", out as "-o --out", skip as "--skip N" }
Unpacking is cli.Cli { input as "FILE", out as "-o --out", first as "--first N" }
Files is cli.Cli { input as "FILE", out as "-o --out" }

table Refusal      | message: LogLine {
  replaces_input   | "the output would replace the input"
  replaces_archive | "the output would replace an archive"
}

fn pack_stream(edit reader: io.Reader, skip: Skip, write: fn([u8]) fails io.Error) {
  // No input can crash it. It only stops if its own check of the archive fails.
  claim never panics except [self_check.refuse_own_archive]

  var packer = pack.Packer.new(skip)
  while reader.fill(batches.batch_size) > 0 {
    end = batches.batch_end(reader.buffered())
    write(packer.pack(reader.buffered()[..end]))
    reader.skip(end)
  }

  write(packer.finish())
}

fn unpack_stream(edit reader: io.Reader, write: fn([u8]) fails io.Error) {
  // No archive can crash it, not even one that was made to.
  claim never panics

  read_archive(edit reader, write, (_, _) => {})
}

// The frame that holds the last of the lines is decoded to its end, where its text is checked. The
// rest are read too, so that a damaged archive is still refused, and a pipe's writer isn't cut off.
fn unpack_first(edit reader: io.Reader, line_count: LineCount, write: fn([u8]) fails io.Error) {
  claim never panics

  var unpacker = unpack.Unpacker.new(), first = Head.new(line_count)
  while not unpacker.is_finished {
    _ = reader.fill(frames.lookahead)
    size = if first.is_complete() {
      unpacker.skip_frame(reader.buffered())
    } else {
      unpacker.read_frame(reader.buffered(), piece => write(first.keep(piece)), (_, _) => {})
    }

    reader.skip(size)
  }
}

fn read_archive(
  edit reader: io.Reader,
  write: fn([u8]) fails io.Error,
  observe: fn(Record, read Row?),
) {
  var unpacker = unpack.Unpacker.new()
  while not unpacker.is_finished {
    _ = reader.fill(frames.lookahead)
    size = unpacker.read_frame(reader.buffered(), write, observe)
    reader.skip(size)
  }
}

fn describe_stream(edit reader: io.Reader) -> Text {
  var tally = summary.Summary.new(), text_size = 0
  read_archive(
    edit reader,
    text => { text_size += text.size },
    (record, row) => tally.add(record, row),
  )
  tally.report(text_size, reader.position())
}

// Opens the input, unless writing the output would replace it, or an archive that's to be spared.
fn Files.open(self, spares_archives: Bool) -> io.Reader {
  input = if @input is some(named) { named.path() } else { none }
  if is_input(@out_path(), input) { fail Refusal.replaces_input }
  if spares_archives and is_archive(@out_path()) { fail Refusal.replaces_archive }
  io.reader_or_stdin(input)
}

// None stands for a standard stream, which the shell may have opened on any file.
fn is_input(out: Path?, input: Path?) -> Bool {
  source = (if input is some(named) { io.stat(named) } else { stat_stdin() }) else return false
  target = io.stat(out else "/dev/stdout") else return false

  // What's written to a terminal or a socket isn't what's read from it.
  source.is_same_file(target) and source.kind is not (:char_device | :socket)
}

// The port works where there's no /dev, but not for a file that's partly read or open for writing.
fn stat_stdin() -> io.Stat? {
  if Stdin.stat_file() is :ok(redirected) { redirected } else { io.stat("/dev/stdin") }
}

fn Files.out_path(self) -> Path? { (try @out).path() }

// Whether it's a regular file that begins as an archive does, even if the rest is damaged.
fn is_archive(out: Path?) -> Bool {
  named = out else return false
  target = io.stat(named) else return false
  target.kind is :file
    and io.open(named).read_exact(0, frames.signature.size) is some(start)
    and start == frames.signature.bytes
}

// An output file is only replaced once all of it has been written.
fn run(command: Command) {
  // Only a command that keeps the whole of its input may write over an archive.
  claim before io.save_or_print(written, _) {
    command is :pack(_) | :unpack(Unpacking { first: none, .. })
      or is_archive(out: written) returned false
  }

  files = match command {
    :pack(Packing { input, out, .. }) => Files { input, out }
    :unpack(Unpacking { input, out, .. }) => Files { input, out }
    :info(named) => named
  }

  // What feeds a pipe can't be told, so any archive may be the one that's being looked at.
  var reader =
    files.open(spares_archives: command is :info(_) | :unpack(Unpacking { first: some(_), .. }))
  io.save_or_print(files.out_path(), write => match command {
    :pack(packing) => pack_stream(edit reader, packing.skip, write)
    :unpack(Unpacking { first: some(line_count), .. }) =>
      unpack_first(edit reader, line_count, write)
    :unpack(_) => unpack_stream(edit reader, write)
    :info(_) => write(describe_stream(edit reader))
  })
}

fn main() -> u8 {
  command = cli.read<Command>("sweep") catch e { return cli.report(e) }
  run(command) catch failure {
    return match failure {
      Damage(damage) => io.report(1, "sweep: {damage.message}")
      Refusal(refusal) => io.report(2, "sweep: {refusal.message}")
      io.Error(error) => io.report(2, "sweep: {error}")
    }
  }

  0
}
