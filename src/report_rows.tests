// Helps a test to read the text report without counting its padding.

// The report's lines, with one space between their cells.
pub fn rows(report: Str) -> Text {
  report.lines().map(line => line.words().list().join(" ")).join("\n")
}

pub fn has_row(report: Str, cells: Str) -> Bool { rows(report).lines().any(row => row == cells) }
