// Reads a report back from its text.

pub const unasked = "stopped a movement that nobody asked for"

// The cells of its table, with the headings first.
pub fn cells_in(report: Str) -> List<List<Text>> {
  lines = report.split_text("\n\n").list()[1].lines()
  lines.map(
    line => line.split_text("  ").filter(cell => not cell.is_blank()).map(cell => copy cell.trim())
  )
}

// Its incidents, without their times.
pub fn incidents_in(report: Str) -> List<Text> {
  (_, some(listed)) = report.cut_text("Incidents:\n") else return []
  listed.lines().map(line => copy line[12..])
}

pub fn is_ms(cell: Str, low: Int, high: Int) -> Bool {
  cell.strip_suffix(" ms")?.to_int() is some(ms) and low <= ms <= high
}
