// These tests run the real main on a simulated machine. So do those in command/, which has a file
// for each subject.
import tasks
import server/scenarios { run_command, start_command }
import ./model_report { Request }

pub fn with_tool(scene: fn()) { scenarios.run(main, autostart: false, scene) }

// Works out the report for these arguments, and fails if that takes more memory than this.
pub fn report_within(bytes: Size, arguments: [Str]) -> Text {
  options = cli.parse<Options>("guessable", arguments)
  tasks.isolated(limits: tasks.Limits { memory: bytes }, () => {
    compare(options.plan(), options.methods, options.balance_limit(), options.precision()).text()
  })
}

fn expect_the_model_report(request: Request) {
  ran = run_command(request.arguments())
  expected = request.expected()
  expect ran.stdout.lines().map(line => line.words().list().join(" ")) == expected.lines
  expect ran.exit_code == expected.exit_code and ran.stderr == ""
}

test "every word of the report is the model's" (request: Request) with scenarios {
  with_tool(() => expect_the_model_report(request))
}

test "a typical study's report is the model's" with scenarios {
  request = Request {
    designs: each([:fair, :coin(667), :blocks([2, 3, 4])], [:stick(5), :chen(667, 6), :maximal(5)]),
    counts: [30, 15, 40],
    from: each(none, some(25)),
    limit: 4,
    risk: each(none, some(5)),
    is_exact: each(false, true),
  }

  with_tool(() => expect_the_model_report(request))
}

test "a closed pipe ends the command with 141, as it does other tools" with scenarios {
  with_tool(() => {
    process = start_command("-n 4 --limit 4 fair")
    process.close_output()
    expect process.wait_for_exit(1m) == 141
  })
}
