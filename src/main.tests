// These tests run the real main on a simulated machine.
import server/scenarios { CommandResult, check_all_or_nothing, run_command }
import server/scenarios { read_file, read_file_bytes, write_file }
import ./archives { forge, pack_all }
import ./batches
import ./tunnel { Rig, text_of }

const scan = "X Y Z\n1.000 2.000 3.000\n1.010 -0.000 3.500\n"

fn with_tool(scene: fn()) {
  scenarios.run(main, autostart: false, files: [("scan.xyz", scan), ("kept", "precious")], scene)
}

fn pack_scan() -> List<u8> {
  expect run_command("pack scan.xyz -o scan.swp") == CommandResult {}
  read_file_bytes("scan.swp") else panic("pack succeeded without writing its output")
}

test "a scan comes back, through files or streams" with scenarios {
  with_tool(() => {
    archive = pack_scan()
    expect run_command("unpack scan.swp --out back.xyz") == CommandResult {}
    expect read_file("back.xyz") == scan
    expect run_command("unpack", input: archive) == CommandResult { stdout: scan }
    expect run_command("pack - -o piped.swp", input: scan) == CommandResult {}
    expect read_file_bytes("piped.swp") == archive
  })
}

test "a damaged archive is refused, and the output file is left as it was" with scenarios {
  with_tool(() => {
    archive = pack_scan()
    write_file("short.swp", archive[..archive.size - 1])
    expect run_command("unpack short.swp -o kept")
      == CommandResult { exit_code: 1, stderr: "sweep: the archive is cut short\n" }
    expect run_command("unpack scan.xyz -o kept")
      == CommandResult { exit_code: 1, stderr: "sweep: this isn't a sweep archive\n" }
    expect read_file("kept") == "precious"
  })
}

test "a missing input, or one that would be replaced, is refused" with scenarios {
  with_tool(() => {
    expect run_command("pack x -o kept")
      == CommandResult { exit_code: 2, stderr: "sweep: \"x\": no such file or folder\n" }
    expect run_command("pack kept -o ./kept")
      == CommandResult { exit_code: 2, stderr: "sweep: the output would replace the input\n" }
    expect read_file("kept") == "precious"
  })
}

const archive_refusal = CommandResult {
  exit_code: 2,
  stderr: "sweep: the output would replace an archive\n",
}

test "an archive that's piped in isn't replaced by its first line or its description"
    with scenarios {
  with_tool(() => {
    archive = pack_scan()
    command = each("unpack --first 1", "info")
    expect run_command("{command} -o scan.swp", input: archive) == archive_refusal
    expect read_file_bytes("scan.swp") == archive
  })
}

test "only --first and info spare a file, and only one that begins as an archive does"
    with scenarios {
  with_tool(() => {
    _ = pack_scan()
    (command, is_sparing) = each(
      ("unpack --first 0 scan.swp", true),
      ("unpack --first 1000 scan.swp", true),
      ("info scan.swp", true),
      ("unpack scan.swp", false),
      ("pack scan.xyz", false),
    )
    before = each("SWP1", "SWP1 and damaged", "", "SWP", "SWP2", " SWP1")
    write_file("kept", before)
    result = run_command("{command} -o kept")
    if is_sparing and before.starts_with("SWP1") {
      expect result == archive_refusal and read_file("kept") == before
    } else {
      expect result == CommandResult {} and run_command("{command} -o new") == result
      expect read_file_bytes("kept") == read_file_bytes("new")
    }
  })
}

test "whatever fails, the output is the old file or the whole new one" with scenarios {
  with_tool(() => {
    _ = pack_scan()
    check_all_or_nothing(
      each("pack scan.xyz -o kept", "unpack scan.swp -o kept", "unpack scan.swp --first 2 -o kept")
    )
  })
}

test "info describes the scanner that was recovered" with scenarios {
  with_tool(() => {
    rig = Rig { tilt: 2.0, sweeps: 20, sweep_step: 3.0, missed: 0.0 }
    text = "X Y Z\n" + text_of(rig.with_strays(rig.points(), 1000))
    expect run_command("pack -o tunnel.swp", input: text) == CommandResult {}
    size = (read_file_bytes("tunnel.swp") else panic("pack wrote nothing")).size
    expect run_command("info tunnel.swp").stdout.lines() == [
      "scanner at 512345.678 5412345.679 431.500, tilted 2.00°",
      "  sweeps in elevation by 0.7000°, and turns by 3.0000° between sweeps",
      "3,000 points on beams, 3 stored plainly, 1 other line",
      "93,099 bytes packed into {size.with_commas()}, or {(F64(8 * size) / 3003.0).to_fixed(2)} bits a point",
    ]
  })
}

test "an empty file comes back, and info describes it anywhere but over its archive"
    with scenarios {
  with_tool(() => {
    expect run_command("pack -o empty.swp", input: "") == CommandResult {}
    expect run_command("info empty.swp") == CommandResult {
      stdout: "0 points on beams, 0 stored plainly, 0 other lines\n0 bytes packed into 16\n",
    }

    expect run_command("info empty.swp -o ./empty.swp")
      == CommandResult { exit_code: 2, stderr: "sweep: the output would replace the input\n" }
    expect run_command("unpack empty.swp") == CommandResult {}
  })
}

const knocked = "5\n"
  + "2042.185 5310.895 411.000 -1204 118 109 97\n"
  + "2042.198 5310.895 411.002 -1187 120\n"
  + "# the tripod was knocked\n"
  + "2042.213 5310.895 411.001 bolt 007 64\n"
  + "2042.227 5310.895 411.000\n"
  + "2042.241 5310.896\n"

test "info counts the points, other lines and numbers of a file with no scanner" with scenarios {
  with_tool(() => {
    write_file("scan.pts", knocked)
    expect run_command("pack scan.pts --out scan.swp") == CommandResult {}
    expect run_command("info scan.swp") == CommandResult {
      stdout: "0 points on beams, 4 stored plainly, 3 other lines\n"
        + "7 further numbers, at most 4 on a line\n"
        + "188 bytes packed into 177, or 354.00 bits a point\n",
    }
  })
}

test "neither a scan nor a bare signature is taken for a whole archive" with scenarios {
  with_tool(() => {
    write_file("scan.pts", knocked)
    expect run_command("unpack scan.pts")
      == CommandResult { exit_code: 1, stderr: "sweep: this isn't a sweep archive\n" }
    expect run_command("unpack --first 0", input: "SWP1")
      == CommandResult { exit_code: 1, stderr: "sweep: the archive is cut short\n" }
  })
}

const with_colours = "8\r\n"
  + "10.001 20.002 3.003 -1204 118 109 97\r\n"
  + "10.004 20.012 3.041 -1187 120 110 99\r\n"
  + "0 0 0 0.500000 0 0 0\r\n"
  + "10.007 20.021 3.080 -0 007 1e5 -0.000\r\n"
  + "10.010 20.031 3.118\r\n"
  + "10.013 20.040 3.157   0.25\t0.5 bolt 12. +4 .5\r\n"
  + "10.016 20.050 3.195 999999999999999 -999999999999999 12345678901234567890 0.0000000001\r\n"
  + "10.019 20.059 3.234 1 2 3 4 5 6 7 8 9 10 11 12 13 14"

const numbered = "Point,North,East,Height,Code\n"
  + "998,5310.885,2041.317,412.503,2\n"
  + "999,5310.891,2041.322,412.541,17\n"
  + "1000,5310.897,2041.327,412.580,crown\n"
  + "ST1_07,5310.903,2041.332,412.618,64\n"
  + "1001,,5310.909,2041.337,412.657\n"
  + "1002,5310.915,2041.342\n"
  + "\n"
  + "5,5310.921,2041.347,412.734,2\n"

const awkward = "  2042.185   5310.895    411.000 1798000000.000004 8a7466 0.137255\n"
  + "  2042.198   5310.895    411.002 1798000000.000008 887466 0.0980392\n"
  + "     0.000      0.000      0.000\n"
  + "  2042.213   5310.895    411.001 1798000000.000012 087466 0.1\n"
  + "  2042.227   5310.895    411.000 1798000000.000016 88e466 0.00392157\n"
  + "  2042.241   5310.896    411.001 1798000000.000020 000000 0\n"
  + "  2042.256   5310.896    411.002 9999999999.999999 ffffff 1"

const uneven = "1.000 2.000 3.000\n"
  + "1.001 2.002 3.003 40 50\n"
  + "1.002 2.004 3.006 41\n"
  + "1 2 3 4 5 6 7 8 9 10.5 11.5 12.5 13\n"

test "every field comes back, even with the wrong --skip" with scenarios {
  with_tool(() => {
    (options, text) =
      each(("", with_colours), ("--skip 1", numbered), ("--skip 0", numbered), ("--skip 9", uneven))
    expect run_command("pack {options} -o scan.swp", input: text) == CommandResult {}
    expect run_command("unpack scan.swp") == CommandResult { stdout: text }
  })
}

test "an archive outlasts a look at another, and only a pack replaces it" with scenarios {
  with_tool(() => {
    write_file("a.xyz", awkward)
    write_file("b.xyz", "1.000 2.000 3.000\n1.001 2.002 3.003\n")
    expect run_command("pack a.xyz -o a.swp") == CommandResult {}
    expect run_command("pack b.xyz -o b.swp") == CommandResult {}
    expect run_command("unpack --first 1 b.swp -o a.swp") == archive_refusal
    expect run_command("info b.swp -o a.swp") == archive_refusal
    expect run_command("unpack a.swp") == CommandResult { stdout: awkward }

    expect run_command("unpack --first 2 a.swp -o b.xyz") == CommandResult {}
    expect run_command("pack b.xyz -o a.swp") == CommandResult {}
    expect run_command("unpack a.swp")
      == CommandResult { stdout: awkward.lines()[..2].join("\n") + "\n" }
  })
}

test "a wrong --skip is refused by name, and nothing is written" with scenarios {
  with_tool(() => {
    _ = pack_scan()
    command = each(
      "pack scan.xyz --skip 10",
      "pack scan.xyz --skip -1",
      "pack scan.xyz --skip 1.5",
      "pack scan.xyz --skip one",
      "pack scan.xyz --skip",
      "unpack scan.swp --skip 1",
      "info scan.swp --skip 0",
    )
    result = run_command(command + each("", " -o kept"))
    expect result.exit_code == 2 and result.stdout == "" and result.stderr.contains("--skip")
    expect read_file("kept") == "precious"
  })
}

test "info counts the further numbers, if there are any" with scenarios {
  with_tool(() => {
    (options, text, count) = each(
      ("", with_colours, "31 further numbers, at most 12 on a line"),
      ("--skip 1", numbered, "9 further numbers, at most 2 on a line"),
      ("", "1 2 3 4\n5 6\n7 8 9\n", "1 further number, at most 1 on a line"),
      ("", "1 2 3 4 5\n".repeat(600), "1,200 further numbers, at most 2 on a line"),
      ("--skip 1", "peg 1 2 3 007\n", ""),
    )
    expect run_command("pack {options} -o scan.swp", input: text) == CommandResult {}
    report = run_command("info scan.swp").stdout
    expect report.lines()[1..report.lines().size - 1].join("") == count
  })
}

// Checks each way of giving `--first` its archive and its output.
fn expect_first(archive: [u8], line_count: Int, start: Str) {
  write_file("first.swp", archive)
  expect run_command("unpack --first {line_count} first.swp") == CommandResult { stdout: start }
  expect run_command("unpack --first {line_count} -o kept", input: archive) == CommandResult {}
  expect read_file("kept") == start
}

const mixed_lines: List<Text> = [
  "4\r\n",
  "10.001 20.002 3.003 -1204 118 109 97\r\n",
  "\r\n",
  "10.004 20.012 3.041 -1187 120 110 99\r\n",
  "0 0 0 0.500000 0 0 0\r\n",
  "10.007 20.021 3.080 -1190 bolt",
]

test "--first counts every kind of line, in whichever frames they lie" with scenarios {
  with_tool(() => {
    archive = pack_all(mixed_lines.join(""), each(batches.batch_size, 40, 3))
    for line_count in [0, 1, 2, 3, 4, 5, 6, 7, 1_000_000_000_000] {
      expect_first(archive, line_count, mixed_lines.first_items(line_count).join(""))
    }
  })
}

test "only a line feed ends a line for --first, however long the line is" with scenarios {
  with_tool(() => {
    start = "Point,North,East,Height\rjob 14\n"
      + "# {"crown ".repeat(each(900, 30_000))}\n"
      + "998,5310.885,2041.317,412.503\n"
    text = start + "999,5310.891,2041.322,412.541\n1000,5310.897,2041.327,412.580\n"
    expect_first(pack_all(text, skip: 1), 3, start)
  })
}

test "an empty file has no first lines" with scenarios {
  with_tool(() => expect_first(pack_all(""), each(0, 1), ""))
}

test "a wrong --first is refused by name, and nothing is written" with scenarios {
  with_tool(() => {
    _ = pack_scan()
    command = each(
      "unpack scan.swp --first 1000000000001",
      "unpack scan.swp --first 18446744073709551617",
      "unpack scan.swp --first -1",
      "unpack scan.swp --first 1.5",
      "unpack scan.swp --first 1e3",
      "unpack scan.swp --first one",
      "unpack scan.swp --first=",
      "unpack scan.swp --first",
      "pack scan.xyz --first 1",
      "info scan.swp --first 3",
    )
    result = run_command(command + each("", " -o kept"))
    expect result.exit_code == 2 and result.stdout == "" and result.stderr.contains("--first")
    expect read_file("kept") == "precious"
  })
}

test "the help shows --first" with scenarios {
  with_tool(() => {
    expect run_command(each("--help", "unpack --help")).stdout.contains("--first N")
  })
}

test "--first refuses an archive that's damaged anywhere, and gives no wrong line" with scenarios {
  with_tool(() => {
    var archive = pack_all("1 2 3\n4 5 6\n7 8 9\n", 6)
    at = each(0..archive.size)
    match each("flip", "cut", "add") {
      "flip" => archive[at] ^= 1
      "cut" => archive.truncate(at)
      else => archive.insert(at + 1, 'x')
    }

    whole = run_command("unpack", input: archive)
    expect whole.exit_code == 1
    for line_count in 0..3 {
      expect run_command("unpack --first {line_count}", input: archive)
        == CommandResult { ..whole, stdout: whole.stdout.first_bytes(6 * line_count) }
    }

    expect run_command("unpack --first 1 -o kept", input: archive).exit_code == 1
    expect read_file("kept") == "precious"
  })
}

test "--first checks the text of the frame that it stops in" with scenarios {
  with_tool(() => {
    // The frame's text comes out in several pieces, and the first line ends in the first of them.
    text = "{"x".repeat(999)}\n".repeat(200)
    archive = pack_all(text)
    var reader = frames.Reader.new()
    forged = forge(reader.read(archive).0.payload, text[..text.size - 2] + "y\n")

    expect run_command("unpack --first 1 -o kept", input: forged)
      == CommandResult { exit_code: 1, stderr: "sweep: {Damage.wrong_text.message}\n" }
    expect read_file("kept") == "precious"
  })
}
