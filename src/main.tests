// These tests run the real main on a simulated machine. end_to_end/ has more, by subject.
import server/scenarios { CommandResult, read_file, run_command }
import ./end_to_end/helpers { leave_crash }

pub fn on_machine(scene: fn()) { scenarios.run(main, autostart: false, scene) }

test "a crashed import is divided" with scenarios {
  on_machine(() => {
    leave_crash()
    expect run_command("divide --job job") == CommandResult {
      exit_code: 1,
      stderr: """
        5 records: 1 finished, 2 doubtful, 2 untouched
        The importer was killed by signal 9.
        It was seen at input offset 15 of 27, and it read no further than 19.
        Output lines that are incomplete: 1
        Resume with job/result/remaining
        Review job/result/review.tsv

        """,
    }

    expect read_file("job/result/remaining") == "id,kwh\nd,4\ne,5\n"
    expect read_file("job/result/review.tsv") == "3\tno output\tb,2\n4\tno output\tc,3\n"
  })
}
