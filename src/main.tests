// These tests run the real main on a simulated machine.
import server/scenarios { CommandResult, check_all_or_nothing, run_command }
import server/scenarios { read_file, read_file_bytes, write_file }
import ./tunnel { Rig, text_of }

const scan = "X Y Z\n1.000 2.000 3.000\n1.010 -0.000 3.500\n"

fn with_tool(scene: fn()) {
  scenarios.run(main, autostart: false, files: [("scan.xyz", scan), ("kept", "precious")], scene)
}

fn pack_scan() -> List<u8> {
  expect run_command("pack scan.xyz -o scan.swp") == CommandResult {}
  read_file_bytes("scan.swp") else panic("pack succeeded without writing its output")
}

test "a scan comes back, through files or streams" with scenarios {
  with_tool(() => {
    archive = pack_scan()
    expect run_command("unpack scan.swp --out back.xyz") == CommandResult {}
    expect read_file("back.xyz") == scan
    expect run_command("unpack", input: archive) == CommandResult { stdout: scan }
    expect run_command("pack - -o piped.swp", input: scan) == CommandResult {}
    expect read_file_bytes("piped.swp") == archive
  })
}

test "a damaged archive is refused, and the output file is left as it was" with scenarios {
  with_tool(() => {
    archive = pack_scan()
    write_file("short.swp", archive[..archive.size - 1])
    expect run_command("unpack short.swp -o kept")
      == CommandResult { exit_code: 1, stderr: "sweep: the archive is cut short\n" }
    expect run_command("unpack scan.xyz -o kept")
      == CommandResult { exit_code: 1, stderr: "sweep: this isn't a sweep archive\n" }
    expect read_file("kept") == "precious"
  })
}

test "a missing input, or one that would be replaced, is refused" with scenarios {
  with_tool(() => {
    expect run_command("pack x -o kept")
      == CommandResult { exit_code: 2, stderr: "sweep: \"x\": no such file or folder\n" }
    expect run_command("pack kept -o ./kept")
      == CommandResult { exit_code: 2, stderr: "sweep: the output would replace the input\n" }
    expect read_file("kept") == "precious"
  })
}

test "whatever fails, the output is the old file or the whole new one" with scenarios {
  with_tool(() => {
    _ = pack_scan()
    check_all_or_nothing(each("pack scan.xyz -o kept", "unpack scan.swp -o kept"))
  })
}

test "info describes the scanner that was recovered" with scenarios {
  with_tool(() => {
    rig = Rig { tilt: 2.0, sweeps: 20, sweep_step: 3.0, missed: 0.0 }
    text = "X Y Z\n" + text_of(rig.with_strays(rig.points(), 1000))
    expect run_command("pack -o tunnel.swp", input: text) == CommandResult {}
    size = (read_file_bytes("tunnel.swp") else panic("pack wrote nothing")).size
    expect run_command("info tunnel.swp").stdout.lines() == [
      "scanner at 512345.678 5412345.679 431.500, tilted 2.00°",
      "  sweeps in elevation by 0.7000°, and turns by 3.0000° between sweeps",
      "3,000 points on beams, 3 stored plainly, 1 other line",
      "93,099 bytes packed into {size.with_commas()}, or {(F64(8 * size) / 3003.0).to_fixed(2)} bits a point",
    ]
  })
}
