// Reads a printed report back, as its reader would: each number by the words beside or above it.

fn number(text: Str) -> Int { text.replace(",", "").to_int() else panic("not a number") }

// A name may have single spaces in it, so it takes two to end a cell.
fn cells(line: Str) -> List<Text> {
  line.split_text("  ").filter(cell => not cell.is_blank()).map(cell => "{cell.trim()}")
}

// The named numbers below a title.
pub fn section(output: Str, title: Str) -> List<(Text, Int)> {
  rest = output.cut_text("\n\n{title}\n").1 else panic("no such section")
  rest.cut_text("\n\n").0.lines().map(line => {
    [name, amount] = cells(line) else panic("not a name and a number")
    (name, number(amount))
  })
}

// The number on one of the report's named lines.
pub fn figure(output: Str, name: Str) -> Int {
  line = output.lines().first_where(line => line.starts_with("  {name}  ")) else panic("no line")
  number(cells(line)[1])
}

// The timeline's rows, each with its numbers by heading.
pub fn timeline(output: Str) -> List<Map<Text, Int>> {
  lines = output.cut_text("\n\n").0.lines()
  headings = cells(lines[0])
  lines[1..].map(line => {
    var row = Map<Text, Int>()
    for at, cell in cells(line) { row[headings[at]] = number(cell) }
    row
  })
}

// What a reader must never see, whatever the run: a total that falls, or exceeds the taps made.
pub fn expect_honest_totals(output: Str) {
  rows = timeline(output)
  for heading in ["counted", "root shows", "edge shows", "phone shows"] {
    expect rows.map(row => row[heading]).is_sorted()
    expect rows.all(row => row[heading] <= row["made"])
  }

  for (_, shown) in section(output, "Displays") {
    expect shown <= figure(output, "counted at the roots") <= figure(output, "taps made")
  }
}
