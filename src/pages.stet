// Gets the text of an HTML message or file, with a line for each paragraph and each table row.
import html
import html/appearance
import ./styles { Styles }
import ./tables { Cell, Heading, Headings }
import ./text_tables

// What has to be written before the next words.
table Gap   | text: Str {
  nothing   | ""
  space     | " "
  cell      | " | "
  line      | "\n"
  paragraph | "\n\n"
}

// An element that has started and not yet ended. `is_left_out` holds for all that's inside it.
data Element {
  name: Text,
  is_left_out: Bool = false,
  is_preformatted: Bool = false,
  is_set_apart: Bool = false,
  sets_children_apart: Bool = false,
  grid: Int = 0,              // which of the reader's grids is that of the nearest table around it
  heading: Heading = :other,  // that of the nearest cell around it
}

// A table, as far as it has been read. `row` has each cell's column, and where its text starts.
data Grid { headings: Headings = Headings(), row: List<(Int, Int)> = [], next_column: Int = 0 }

// The first grid is for the cells that aren't in any table.
type Reader {
  styles: Styles,
  open: List<Element> = [],
  grids: List<Grid> = [Grid {}],
  text: Text = "",
  gap: Gap = :nothing,
}

// Browsers don't nest elements any deeper, so an end tag is looked for no further back.
const max_depth = 512

// Nor do they let a cell span more columns.
const max_span = 1000

const gap_marks = ascii_set(" |\n")

const blocks: List<Str> = [
  "p", "div", "table", "ul", "ol", "li", "pre", "blockquote", "hr", "h1", "h2", "h3", "h4", "h5",
  "h6",
]

pub fn to_text(page: Str) -> Text {
  var reader = Reader { styles: Styles(page) }
  for token in html.tokenizer(page) {
    match token {
      :start(tag) => reader.start(tag)
      :end(name) => reader.end(name)
      :text(words) => reader.add(words)
      :comment(_) => {}
    }
  }

  reader.text
}

fn Reader.is_leaving_out(self) -> Bool { @open.last()?.is_left_out else false }

fn Reader.start(edit self, tag: html.Tag) {
  @close_implied(tag.name)
  parent = copy (@open.last() else Element { name: "" })
  style = @styles.of(tag)
  is_empty = html.is_void(tag.name) or tag.is_self_closing
  var element = Element {
    name: tag.name,
    is_left_out: parent.is_left_out or (not is_empty and is_left_out(tag.name, style)),
    is_preformatted: parent.is_preformatted or tag.name == "pre",
    is_set_apart: parent.sets_children_apart or is_set_apart(style),
    sets_children_apart: style.separates_children,
    grid: parent.grid,
    heading: parent.heading,
  }

  match tag.name {
    "table" => {
      @grids[parent.grid].row.clear()  // A row that holds a table only lays out the page.
      element.grid = @grids.size
      @grids.push(Grid {})
    }
    "tr" => @grids[parent.grid].end_row(@text)
    "td" | "th" => element.heading = @grids[parent.grid].start_cell(tag, @text.size)
    else => {}
  }

  if not element.is_left_out {
    @gap = if tag.name is "td" | "th" and @gap != :paragraph {
      :cell
    } else {
      widen(@gap, tag.name)
    }

    if element.is_set_apart and @gap == :nothing { @gap = :space }
  } else if tag.name == "blockquote" and @text.ends_with("wrote:") {
    // As in plain text, this shows that what comes next isn't the earlier mail.
    @text.add("\n>\n")
  }

  if not is_empty { @open.push(element) }
}

// Returns the heading above the cell.
fn Grid.start_cell(edit self, tag: html.Tag, text_start: Int) -> Heading {
  column = @next_column
  @row.push((column, text_start))
  @next_column += (tag.get("colspan")?.trim().to_int() else 1).clamp(1, max_span)
  @headings.above(column)
}

fn Grid.end_row(edit self, text: Str) {
  var cells = List<Cell>()
  for at, (column, start) in @row {
    end = @row.get(at + 1)?.1 else text.size
    cells.push(Cell { column, text: text[start..end].trim_chars(gap_marks) })
  }

  @headings.read(cells)
  @row.clear()
  @next_column = 0
}

fn Reader.end(edit self, name: Str) {
  // A stray end tag such as </b> doesn't end the block that it's in.
  is_inline = not appearance.separates_words(name) and name is not "s" | "strike"
  ended = @close([name], if is_inline { blocks[..] } else { ["table"][..] })
  if @is_leaving_out() or ended?.is_left_out == true { return }

  @gap = widen(@gap, name)
  if ended?.is_set_apart == true and @gap == :nothing { @gap = :space }
}

// Some elements end where the next one starts, with no end tag.
fn Reader.close_implied(edit self, name: Str) {
  if name is "td" | "th" | "tr" { _ = @close(["td", "th"], ["table"]) }
  if name == "tr" { _ = @close(["tr"], ["table"]) }
  if name == "li" { _ = @close(["li"], ["ul", "ol", "table"]) }
  if blocks.has(name) { _ = @close(["p"], ["table"]) }
}

// Closes the innermost element with one of the names, and all that's inside it, and returns it.
// It doesn't look outside an element that has one of the names in `scopes`.
fn Reader.close(edit self, names: [Str], scopes: [Str]) -> Element? {
  for at in reverse max(@open.size - max_depth, 0)..@open.size {
    if not names.has(@open[at].name) {
      if scopes.has(@open[at].name) { break }
      continue
    }

    // A line through the text goes on past the end of its paragraph.
    inside = @open.split_off(at + 1)
    closed = @open.pop()
    if not names.any(name => name is "td" | "th" | "tr" | "table") {
      @open.append(inside.filter(element => element.name is "s" | "strike"))
    }

    return closed
  }

  none
}

fn Reader.add(edit self, words: Str) {
  if @is_leaving_out() { return }

  is_preformatted = @open.last()?.is_preformatted else false
  heading = @open.last()?.heading else :other

  // Preformatted text may be a table itself, which only matters if it isn't all counts already.
  shown = if is_preformatted and heading == :other {
    text_tables.to_text(words)
  } else {
    heading.stamp(words)
  }

  for char in shown.chars {
    if is_preformatted or not char.is_space() {
      @text.add(replace(edit @gap, :nothing).text)
      @text.push_char(char)
    } else if @gap == :nothing {
      @gap = :space
    }
  }
}

// A paragraph at the start of a cell stays on its row. A raised number is set apart, so that the
// cents in $450<sup>00</sup> aren't taken for dollars.
table widen(gap: Gap, tag: Str) -> Gap {
  _          | "tr" or "table" => :paragraph
  :paragraph | _               => gap
  :cell      | _               => gap
  :nothing   | "sup" or "sub"  => :space
  _          | _               => if appearance.separates_words(tag) { :line } else { gap }
}

fn is_set_apart(style: appearance.Style) -> Bool {
  style.separates_numbers() or style.is_block or style.is_cell or style.position is not none
}

// Leaves out what a reader wouldn't see, what's struck out, and the earlier mail in a reply.
fn is_left_out(name: Str, style: appearance.Style) -> Bool {
  name is "script" | "style" | "title" | "blockquote" | "s" | "strike" | "del"
    or style.is_struck
    or style.is_invisible
    or style.is_displayed == false
}
