// Finds the tables in plain text, whose columns are set apart by tabs or bars, or are lined up with
// spaces.
import ./tables { Cell, Headings }

// Where a cell's text is in its line.
data Span { start: Int, end: Int }

// `places` has the headings of the last table that was lined up with spaces.
type Reader { headings: Headings = Headings(), places: List<Span> = [] }

const delimiters = ascii_set("\t|")
const blanks = ascii_set(" \r")

// Returns the text with the numbers stamped that are under a heading such as "Qty".
pub fn to_text(text: Str) -> Text {
  var reader = Reader {}, lines = List<Text>()
  for line in text.split('\n') { lines.push(reader.read(line)) }
  lines.join("\n")
}

fn Reader.read(edit self, line: Str) -> Text {
  is_delimited = line.find_in(delimiters) is not none
  spans = if is_delimited { delimited_spans(line) } else { @spaced_spans(line) }

  // An ordinary line isn't a row, even among rows.
  if spans is [only] and only.start <= (@places.first()?.start else 0) { return line }

  var cells = List<Cell>()
  for column, span in spans {
    cells.push(Cell { column, text: line[span.start..span.end] })
  }

  if not is_delimited {
    if Headings.of(cells) is some(headings) {
      self = Reader { headings, places: spans }
      return line
    }

    if not @places.is_empty() {
      for at, span in spans { cells[at].column = @column_of(span) }
    }
  }

  var stamped = "", done = 0
  for at, span in spans {
    cell = cells[at]
    stamped.add("{line[done..span.start]}{@headings.above(cell.column).stamp(cell.text)}")
    done = span.end
  }

  @headings.read(cells)
  stamped + line[done..]
}

fn delimited_spans(line: Str) -> List<Span> {
  var spans = List<Span>(), start = 0
  for cell in line.split_in(delimiters) {
    spans.push(Span { start, end: start + cell.size })
    start += cell.size + 1
  }

  spans
}

// One space only sets cells apart after a colon, and only if a heading starts just there.
fn Reader.spaced_spans(self, line: Str) -> List<Span> {
  var spans = List<Span>(), start = line.skip(0, blanks)
  while start < line.size {
    end = start + line[start..].find_or_end(' ')
    if edit spans.last() is some(cell)
        and start == cell.end + 1
        and not (line[cell.end - 1] == ':' and @starts_heading(start)) {
      cell.end = end
    } else {
      spans.push(Span { start, end })
    }

    start = line.skip(end, blanks)
  }

  spans
}

fn Reader.starts_heading(self, at: Int) -> Bool {
  @places.get(@places.partition_point(place => place.start < at))?.start == at
}

// A number may be lined up on either side, so it goes under the heading that's nearest its middle.
fn Reader.column_of(self, span: Span) -> Int {
  middle = (span.start + span.end) / 2
  next = @places.partition_point(place => place.end <= middle)
  before = @places.get(next - 1) else return next
  after = @places.get(next) else return next - 1
  if middle - before.end < after.start - middle { next - 1 } else { next }
}
