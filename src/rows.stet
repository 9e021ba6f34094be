// Comma-separated text as a spreadsheet saves it, before any meaning is given to its cells.
import csv
import unicode
import ./problem { Problem, Rejected }

const padding = ascii_set(" \t")

const line_breaks = ascii_set("\r\n")

const cell_edges = ascii_set(",\r\n")

// `line` is the one on which the row begins. The cells have no spaces around them.
pub data Row { line: Int, cells: List<Text> }

// Returns the rows that have something in them, which all have as many cells as the first.
pub fn parse(text: Str) -> List<Row> {
  rows = read_filled(text)
  var problems = List<Problem>()
  for row in rows {
    width = rows[0].cells.size
    if row.cells.size != width {
      cells = row.cells.size.with_noun("cell", "cells")
      message = "the row has {cells}, but the sheet has {width.with_noun("heading", "headings")}"
      problems.push(Problem { line: row.line, message })
    }
  }

  if not problems.is_empty() { fail Rejected { problems } }

  rows
}

fn read_filled(text: Str) -> List<Row> {
  strict = csv.repair(text, ',', csv.Leniency { trim_around_quotes: true })
  var reader = csv.reader(strict, ','), rows = List<Row>()
  loop {
    has_row = reader.next() catch e {
      // The failure's own line may be a later one of the same row.
      fail Rejected { problems: [Problem { line: reader.line, message: "{e.kind.message()}" }] }
    }

    if not has_row { return rows }
    if reader.row.find_where(is_between_ditto_marks) is some(at) {
      line = reader.line + reader.row[..at].sum(cell => cell.count("\n"))
      message = "a lone quote joins this line to a later one: is it a ditto mark?"
      fail Rejected { problems: [Problem { line, message }] }
    }

    cells: List<Text> = reader.row.map(cell => copy unicode.trim(cell))
    if cells.any(cell => not cell.is_empty()) { rows.push(Row { line: reader.line, cells }) }
  }
}

// Two lone quotes on different lines are read as one quoted cell, which swallows all between them.
// Only a quoted cell can hold a line break, and the outer side of each quote is at a cell's edge
// already, so it's the inner sides that decide whether they stand alone.
fn is_between_ditto_marks(cell: Str) -> Bool {
  inside = cell.trim_chars(padding).bytes
  inside.first() is some(first)
    and cell_edges.has(first)
    and cell_edges.has(inside[inside.size - 1])
    and inside.has(',')
    and inside.find_in(line_breaks) is not none
}
