// The example in README.md runs as it's shown.
import server/scenarios
import ../main { expect_output, with_pattern }

const readme: [u8] = embed "../../README.md"
const stole: [u8] = embed "../../patterns/eyelets.lace"

// Returns the text as README.md shows it.
fn indented(text: Str) -> Text {
  text.lines().map(line => if line.is_empty() { "" } else { "    {line}" }).join("\n")
}

test "the README shows its pattern as it is" {
  expect readme.contains("\n\n{indented(stole.utf8_lossy())}\n\n")
}

test "each command in the README prints what's shown" with scenarios {
  text = readme.utf8_lossy()
  examples = text.split_text("\n\n").filter(block => block.starts_with("    $ "))
  expect examples.size == 3
  for example in examples {
    lines = example.lines().map(line => line.trim_prefix("    "))
    options = lines[0].strip_prefix("$ tmp/stitches patterns/eyelets.lace ")
      else panic("it's run on the stole")
    with_pattern(stole.utf8_lossy(), () => expect_output("shawl {options}", lines[1..].join("\n")))
  }
}
