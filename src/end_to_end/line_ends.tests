// Carriage returns, in any of the files.
import exec { Script }
import server/scenarios { read_file, run_command, write_file }
import ../main { on_machine }
import ./helpers { divide, leave_export, leave_import, meter_row, watch_command }

with scenarios

test "an input whose lines end in a carriage return alone is refused" {
  on_machine(() => {
    (header_lines, input) = each(
      (1, "meter,time,kwh\rM1,08:00,1.5\rM2,08:00,2.5\rM3,08:00,3.5\r"),
      (0, "M1,08:00,1.5\rM2,08:00,2.5\rM3,08:00,3.5\r"),
      (1, "meter,time,kwh\nM1,08:00,1.5\rM2,08:00,2.5\r\n"),
    )
    write_file("in", input)
    Exec.register("load", Script { code: 1 })
    command = "{watch_command} --header-lines {header_lines} load"
    result = run_command(command)
    expect result.exit_code == 2 and result.stderr.contains("carriage return")
    expect Exec.calls.is_empty()

    write_file("in", input.replace("\r", "\n"))
    expect run_command(command).exit_code == 1
  })
}

test "a carriage return is allowed at a line's end, and in later records" {
  on_machine(() => {
    input = "meter,time,kwh\r\r\nM1,08:00,1.5\r\nM2,08:00,2.5,a\rb\nM3,08:00,3.5\r"
    leave_import(input, "ok M1\nok M2\nok M3\n", [], none)
    expect divide().exit_code == 0
  })
}

table Piece | text: Str {
  reading   | "a,1"
  cr        | "\r"
  lf        | "\n"
}

test "any mix of line ends is either refused, or counted by its line feeds" (
  pieces: List<Piece>,
  drawn_header: u8,
  is_watched: Bool,
) {
  input = pieces.map(piece => piece.text).join("")
  header_lines = Int(drawn_header) % 3
  lines = input.lines()
  hides_a_line = lines.first_items(header_lines + 1).any(line => line.contains("\ra"))
  on_machine(() => {
    result = if is_watched {
      write_file("in", input)
      Exec.register("load", Script { code: 1 })
      run_command("{watch_command} --header-lines {header_lines} load")
    } else {
      leave_import(input, "", [], none, header_lines: header_lines)
      divide()
    }

    if hides_a_line {
      expect result.exit_code == 2 and result.stderr.contains("carriage return")
      expect Exec.calls.is_empty() and read_file("job/result/summary.txt") is none
    } else {
      records = max(lines.size - header_lines, 0)
      expect result.stderr.starts_with("{records} record") and result.exit_code == min(records, 1)
    }
  })
}

test "a reading is finished, whatever carriage returns end its lines" {
  on_machine(() => {
    input = "kwh,meter,time\r\r\n1.5,M1,08:00\r\r\n2.5,M2,08:00\r\n3.5,M3,08:00\r"
    is_logged = each(true, false)
    output = if is_logged { "OK M1 08:00\nOK M2 08:00\r\r\nOK M3 08:00\n" } else { "" }
    leave_import(input, output, [], none)
    keys = `--input-key *,{meter},{time} --output-key 'OK {meter} {time}'`
    expect divide(keys).exit_code == if is_logged { 0 } else { 1 }
    export = leave_export("08:00|M1\n08:00|M2\n08:00|M3\r\r\r\n", meter_row)
    expect divide("--out settled {export} {keys}").exit_code == 0
    expect read_file("settled/remaining") == "kwh,meter,time\r\r\n"
  })
}
