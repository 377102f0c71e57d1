// The examples in README.md run as it shows them.
import server/scenarios
import ../main { run_main }

with scenarios

const readme: [u8] = embed "../../README.md"
const example = embed "../../example/"

// README.md has the command, and right below it all that the command prints.
fn expect_shown(arguments: Str) {
  paths = example.map(((name, _)) => "example/{name}")
  result = run_main(arguments, List.filled_by(paths.size, at => (paths[at][..], example[at].1)))
  expect result.exit_code == 0 and result.stderr == ""
  expect readme.contains("    tmp/main {arguments}\n\n```\n{result.stdout}```\n")
}

test "the example prints the table that README.md shows" {
  expect_shown("example/plan.json example/wind.csv example/traffic.csv --ferry example/ferry.csv")
}

test "README.md shows the years and the mean of the four storms" {
  inputs = "example/years/plan.json example/years/wind.csv example/years/traffic.csv"
  expect_shown("{inputs} --ferry example/years/ferry.csv --report {each("years", "mean")}")
}
