// Kills, power cuts and failing disks, and two divisions at once.
import io
import server/scenarios {
  check_all_or_nothing, check_concurrent, main_host, power_loss, read_file, wait, write_file,
}
import ../main { on_machine }
import ./helpers {
  divide, leave_crash, leave_export, leave_import, readings, start_and_log, start_import,
}

with scenarios

test "the journal can be divided after a power cut in the middle of the import" {
  on_machine(() => {
    _ = start_and_log("+a\n+b\n", 1h)
    wait(2s)
    power_loss()
    expect read_file("job/journal") is some(saved) and saved.contains(`"output":6`)
    write_file("out", "+a\n+\u{0}\n")
    expect divide("--margin 15").exit_code == 1
    expect read_file("job/result/review.tsv") == "3\tno output\tb,2\n"
    expect read_file("job/result/remaining") == "id,kwh\nc,3\nd,4\ne,5\n"
  })
}

test "a power cut just after the import's end leaves it fit to divide" {
  on_machine(() => {
    write_file("in", readings)
    process = start_import(2s, code: 1, options: "--header-lines 1")
    wait(1s)
    main_host().run_function(() => {
      io.open_to_write("out").add("+a\n") catch e { panic("{e}") }  // The importer doesn't sync it.
    })

    expect process.wait_for_exit(1m) == 1
    power_loss()
    expect divide("--out again").stderr.starts_with("5 records: 1 finished")
  })
}

test "whatever fails, the results are whole or missing" {
  on_machine(() => {
    if each(true, false) {
      leave_crash()
    } else {
      leave_import("id,kwh\na,1\n", "ok a\n", [], none)
    }

    check_all_or_nothing("divide --job job")
  })
}

test "whatever fails, settled results are whole or missing" {
  on_machine(() => {
    leave_crash()
    check_all_or_nothing("divide --job job {leave_export("d\nc\na\n")}")
  })
}

test "two divisions at once act as if one ran after the other" {
  on_machine(() => {
    leave_crash()
    second = each("divide --job job --margin 4", "divide --job job --out other")
    check_concurrent("divide --job job", second, busy: ["is in use"])
  })
}
