// The command line, the setup file and README.md's examples. The command's other subjects each have
// a file in command/.
import server/scenarios { CommandResult, run_command }
import ./command/lines {
  bookcase, known_question, marketplace, marketplace_asking, marketplace_with_questions, oak,
  text_of,
}
import ./command/runs { start }

// Runs the scene on a simulated machine that has the real main, and the files setup and listings.
pub fn with_files(listings: Str, setup_json: Str = marketplace, scene: fn()) {
  files: List<(Str, [u8])> = [("setup", setup_json), ("listings", listings)]
  scenarios.run(main, autostart: false, files: files, scene)
}

test "with no listings there's nothing to do" with scenarios {
  with_files("", () => { expect start("").process.wait_for_exit(1s) == 0 })
}

test "a run that can't start exits with 2" with scenarios {
  with_files("", () => {
    expect run_command("x listings")
      == CommandResult { exit_code: 2, stderr: "agreement: \"x\": no such file or folder\n" }
    expect run_command("setup x")
      == CommandResult { exit_code: 2, stderr: "agreement: \"x\": no such file or folder\n" }
    expect run_command("listings listings").exit_code == 2
    for bad in ["--margin 0", "--max-votes 0", "--timeout 0s", "--margin 25"] {
      expect run_command("setup listings {bad}").exit_code == 2
    }
  })
}

test "a margin that --max-votes can't reach is refused at the start" with scenarios {
  with_files(text_of([oak]), () => {
    ended = run_command("setup listings --margin 7 --max-votes 2")
    expect ended.exit_code == 2 and ended.stdout == "" and ended.stderr.contains("--max-votes")
  })
}

test "LISTINGS can't be standard input" with scenarios {
  with_files("", () => {
    ended = run_command("setup {each("/dev/stdin", "/dev/fd/0")}", input: text_of([bookcase]))
    expect ended.exit_code == 2 and ended.stdout == ""
    expect ended.stderr.contains("LISTINGS")
  })
}

test "a misspelled field in the setup is refused at the start" with scenarios {
  with_files("", marketplace_with_questions(1).replace("questions", "question"), () => {
    expect run_command("setup listings").exit_code == 2
  })
}

test "a question whose answer isn't a category is refused at the start" with scenarios {
  with_question = marketplace_asking([known_question("Atlas", "maps")])
  with_files("", with_question, () => {
    expect run_command("setup listings") == CommandResult {
      exit_code: 2,
      stderr: "agreement: setup: each question's category has to be one of the categories\n",
    }
  })
}

test "a question that's listed twice is refused at the start" with scenarios {
  with_files("", marketplace_with_questions(3).replace("Q2", "Q0"), () => {
    expect run_command("setup listings") == CommandResult {
      exit_code: 2,
      stderr: "agreement: setup: no two questions may have the same text\n",
    }
  })
}

const demo_setup: [u8] = embed "../demo/setup.json"
const demo_listings: [u8] = embed "../demo/listings.jsonl"
const demo_messages: [u8] = embed "../demo/messages.jsonl"
const demo_after_restart: [u8] = embed "../demo/after_restart.jsonl"
const readme: [u8] = embed "../README.md"

fn as_code_block(text: Str) -> Text { "\n\n    {text.lines().join("\n    ")}\n\n" }

test "README.md shows the demo's files as they are" {
  for file in [demo_setup, demo_listings, demo_messages] {
    expect readme.contains(as_code_block(file.utf8_lossy()))
  }
}

test "the demo prints what README.md says" with scenarios {
  files: List<(Str, [u8])> = [("setup", demo_setup), ("listings", demo_listings)]
  scenarios.run(main, autostart: false, files: files, () => {
    ended = run_command("setup listings --margin 2 --seed 6", input: demo_messages)
    expect readme.contains("It prints:{as_code_block(ended.stdout)}")
    expect ended.exit_code == 0
  })
}

test "the demo's restart prints what README.md says" with scenarios {
  files: List<(Str, [u8])> = [("setup", demo_setup), ("listings", demo_listings)]
  scenarios.run(main, autostart: false, files: files, () => {
    command = "setup listings --margin 2 --state saved"
    messages = demo_messages.utf8_lossy()
    _ = run_command("{command} --seed 6", input: messages.lines()[..3].join("\n"))
    ended = run_command("{command} --decisions-after 0", input: demo_after_restart)
    expect readme.contains("run prints:{as_code_block(ended.stdout)}")
    expect ended.exit_code == 0
  })
}
