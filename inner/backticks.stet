// Finds the code that prose quotes in backticks, as Markdown does.

// A row of backticks, and how many blank lines come before it.
data Row { start: Size, end: Size, paragraph: Int }

// Leaves one backtick in place of each quotation.
pub fn without_code(text: Str) -> Text {
  rows = rows_in(text)
  partners = partners_of(rows)
  var kept = "", done = 0
  for at, row in rows {
    // Some people type an apostrophe as a backtick.
    is_in_word = text.get(row.start - 1) is some(byte) and byte.is_letter()
    if row.start < done or is_in_word { continue }
    closing = partners.get(at) else continue
    kept.add(text[done..row.start + 1])
    done = closing.end
  }

  kept + text[done..]
}

fn rows_in(text: Str) -> List<Row> {
  var rows = List<Row>(), start = 0, paragraph = 0
  for line in text.split('\n') {
    if line.is_blank() { paragraph += 1 }
    for run in line.bytes.chunks_by(byte => byte == '`') {
      if run[0] == '`' { rows.push(Row { start, end: start + run.size, paragraph }) }
      start += run.size
    }

    start += 1
  }

  rows
}

// The row that would close each, by its position. That's the next of the same length, and only a
// fence of three or more reaches past a blank line.
fn partners_of(rows: [Row]) -> Map<Int, Row> {
  var partners = Map<Int, Row>(), next_by_length = Map<Int, Row>()
  for at, row in reverse rows {
    length = row.end - row.start
    if next_by_length.get(length) is some(next)
        and (length >= 3 or next.paragraph == row.paragraph) {
      partners[at] = next
    }

    next_by_length[length] = row
  }

  partners
}
