// README.md's examples run as they're shown.
import server/scenarios { CommandResult, run_command, write_file }
import ../main { on_machine }

const readme: [u8] = embed "../../README.md"
const example = embed "../../example/"

with scenarios

fn run_example(options: Str) -> CommandResult {
  command = "{options} example".trim()
  expect readme.contains("tmp/crosscheck {command}")
  for (name, contents) in example { write_file("example/{name}", contents) }
  run_command(command)
}

// README.md has these lines as an indented block, between blank lines.
fn is_shown(output: Str) -> Bool {
  block = output.lines().map(line => if line.is_empty() { "\n" } else { "    {line}\n" }).join("")
  readme.contains("\n\n{block}\n")
}

test "README.md shows the example's report, and one truck's" {
  on_machine(() => {
    (options, exit_code) = each(("", 1), ("--truck t7", 0))
    result = run_example(options)
    expect result.exit_code == exit_code and is_shown(result.stdout)
  })
}

test "README.md shows the sections that --limits adds to the example's report" {
  on_machine(() => {
    plain = run_example("").stdout
    sections = run_example("--limits").stdout.split_text("\n\n").list()
    added = sections[1..].filter(section => not plain.contains(section))
    expect added.size == 2 and added.all(section => is_shown(section))
  })
}
