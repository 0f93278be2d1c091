// README.md's examples run as shown.
import server/scenarios { run_command }
import ./command { detour, small, with_tool }

const readme: Str = embed "../README.md"

// Whether README.md has this text as a whole indented block.
fn is_shown(text: Str) -> Bool {
  lines = text.lines().map(line => if line.is_empty() { "" } else { "    {line}" })
  readme.contains("\n\n{lines.join("\n")}\n\n")
}

test "README.md shows the small maze, its command and its report" with scenarios {
  with_tool(() => {
    expect is_shown(small) and is_shown("stet build\ntmp/main mazes/small.txt")
    expect is_shown(run_command("small").stdout)
  })
}

test "README.md shows the detour's result, with a search and without" with scenarios {
  options = each("--brief", "--search all --brief")
  with_tool(() => {
    stdout = run_command("- {options}", input: detour).stdout
    expect is_shown("$ tmp/main mazes/detour.txt {options}\n{stdout}")
  })
}
