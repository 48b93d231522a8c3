import ./runs { report_of }

const readme: [u8] = embed "../README.md"
const first_example: [u8] = embed "../examples/first.txt"

// Returns the text as a whole block of code in Markdown, with a blank line on each side.
fn as_block(text: Str) -> Text {
  var block = "\n\n"
  for line in text.lines() {
    block.add(if line.is_empty() { "\n" } else { "    {line}\n" })
  }

  "{block}\n"
}

test "README.md shows the first example and its whole report, just as it runs" {
  input = first_example.utf8() else panic("the example is text")
  expect readme.contains(as_block(input))
  expect readme.contains(as_block(report_of(input)))
}
