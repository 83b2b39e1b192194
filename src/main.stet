// The command line, and all of the program's reading and writing.

import cli
import io
import ./batches
import ./fields { Skip }
import ./first_lines { FirstLines, LineCount }
import ./frames { Damage }
import ./pack
import ./self_check
import ./summary
import ./unpack { Unpacker }

// All that it writes is standard output or a save that's all or nothing, and only once that output
// was found not to be the input.
claim never uses files except [files.read, io.save_or_print]

claim before io.save_or_print(written, _) { is_input(out: written) returned false }

// Shrinks a laser scan, written as lines of x, y and z, and restores it exactly.
type Command =
  // turn a scan into an archive
  | pack(Files, Packing)
  // turn an archive back into its scan, or just its start with --first N
  | unpack(Files, Unpacking)
  // check an archive, and describe the scanners that were recovered
  | info(Files)

data Files {
  input: cli.FileOrDash?,  // what to read, in place of standard input
  out: cli.FileOrDash?,    // where to write, in place of standard output
}

data Packing {
  skip: Skip = 0,  // how many fields come before x, such as a point number
}

data Unpacking {
  first: LineCount?,  // write only the first N lines
}

Command is cli.Cli
Files is cli.Cli { input as "FILE", out as "-o --out" }
Packing is cli.Cli { skip as "--skip N" }
Unpacking is cli.Cli { first as "--first N" }

table Refusal      | message: LogLine {
  replaces_input   | "the output would replace the input"
  replaces_archive | "the output would replace an archive"
}

fn pack_stream(edit reader: io.Reader, skip: Skip, write: fn([u8]) fails io.Error) {
  // No input can crash it. It only stops if its own check of the archive fails.
  claim never panics except [self_check.refuse_own_archive]

  var packer = pack.Packer.new(skip)
  while reader.fill(batches.batch_size) > 0 {
    end = batches.batch_end(reader.buffered())
    write(packer.pack(reader.buffered()[..end]))
    reader.skip(end)
  }

  write(packer.finish())
}

fn unpack_stream(edit reader: io.Reader, write: fn([u8]) fails io.Error) {
  // No archive can crash it, not even one that was made to.
  claim never panics

  read_archive(edit reader, (edit unpacker, input) => unpacker.read_frame(input, write))
}

// The frame that holds the last of the lines is decoded to its end, where its text is checked. The
// rest are read too, so that a damaged archive is still refused, and a pipe's writer isn't cut off.
fn unpack_first(edit reader: io.Reader, line_count: LineCount, write: fn([u8]) fails io.Error) {
  claim never panics

  var first = FirstLines.new(line_count)
  read_archive(edit reader, (edit unpacker, input) => {
    if first.is_complete() { return unpacker.skip_frame(input) }
    unpacker.read_frame(input, piece => write(first.keep(piece)))
  })
}

fn describe_stream(edit reader: io.Reader, write: fn([u8]) fails io.Error) {
  var tally = summary.Summary.new(), text_size = 0
  read_archive(edit reader, (edit unpacker, input) => {
    unpacker.read_frame(
      input,
      text => { text_size += text.size },
      (record, row) => tally.add(record, row),
    )
  })

  write(tally.report(text_size, reader.position()))
}

// Passes each frame in turn to `take_frame`, which reads or skips it and returns its size.
fn read_archive<E>(edit reader: io.Reader, take_frame: fn(edit Unpacker, [u8]) -> Size fails E) {
  var unpacker = Unpacker.new()
  while not unpacker.is_finished {
    _ = reader.fill(frames.lookahead)
    size = take_frame(edit unpacker, reader.buffered())
    reader.skip(size)
  }
}

// Has `work` turn the input into the output, unless that would replace the input, or an archive
// that's to be spared. An output file is only replaced once all of it has been written.
fn Files.convert<E>(
  self,
  spares_archives: Bool,
  work: fn(edit io.Reader, fn([u8]) fails io.Error) fails E,
) {
  (input, out) = (path_of(@input), path_of(@out))
  if is_input(out, input) { fail Refusal.replaces_input }
  if spares_archives and is_archive(out) { fail Refusal.replaces_archive }

  var reader = io.reader_or_stdin(input)
  io.save_or_print(out, write => work(edit reader, write))
}

fn path_of(file: cli.FileOrDash?) -> Path? { (try file).path() }

// None stands for a standard stream, which the shell may have opened on any file.
fn is_input(out: Path?, input: Path?) -> Bool {
  source = (if input is some(named) { io.stat(named) } else { stat_stdin() }) else return false
  target = io.stat(out else "/dev/stdout") else return false

  // What's written to a terminal or a socket isn't what's read from it.
  source.is_same_file(target) and source.kind is not (:char_device | :socket)
}

// The port works where there's no /dev, but not for a file that's partly read or open for writing.
fn stat_stdin() -> io.Stat? {
  if Stdin.stat_file() is :ok(redirected) { redirected } else { io.stat("/dev/stdin") }
}

// Whether it's a regular file that begins as an archive does, even if the rest is damaged.
fn is_archive(out: Path?) -> Bool {
  named = out else return false
  target = io.stat(named) else return false
  target.kind is :file
    and io.open(named).read_exact(0, frames.signature.size) is some(start)
    and start == frames.signature.bytes
}

fn run(command: Command) {
  // Only a command that keeps the whole of its input may write over an archive. What feeds a pipe
  // can't be told, so for the others, any archive may be the one that's being looked at.
  claim before io.save_or_print(written, _) {
    command is :pack(_, _) | :unpack(_, Unpacking { first: none })
      or is_archive(out: written) returned false
  }

  match command {
    :pack(files, Packing { skip }) => files.convert(
      spares_archives: false,
      (edit reader, write) => pack_stream(edit reader, skip, write),
    )
    :unpack(files, Unpacking { first: none }) =>
      files.convert(spares_archives: false, unpack_stream)
    :unpack(files, Unpacking { first: some(count) }) => files.convert(
      spares_archives: true,
      (edit reader, write) => unpack_first(edit reader, count, write),
    )
    :info(files) => files.convert(spares_archives: true, describe_stream)
  }
}

fn main() -> u8 {
  command = cli.read<Command>("sweep") catch e { return cli.report(e) }
  run(command) catch failure {
    return match failure {
      Damage(damage) => io.report(1, "sweep: {damage.message}")
      Refusal(refusal) => io.report(2, "sweep: {refusal.message}")
      io.Error(error) => io.report(2, "sweep: {error}")
    }
  }

  0
}
