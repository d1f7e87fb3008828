test "tags within a line don't split its words, and the source's line breaks are spaces" {
  expect to_text("$4<b>50</b>\n per sq&#117;are<br>Valid") == "$450 per square\nValid"
  expect to_text("$450<sup>00</sup>") == "$450 00"
}

test "a table's row is one line, even with paragraphs in its cells" {
  page = "<table><tr><td><p>Total</p></td>\n<td><p>$9</p></td></tr><tr><th>Valid<td>3 days</table>"
  expect to_text(page).trim() == "Total | $9\n\nValid | 3 days"
}

test "what's hidden, struck out or quoted is left out" {
  part = each(
    "<s>$500</s>",
    "<span style='text-decoration: line-through'>$500</span>",
    "<div style='display:none'><div>a</div>$500</div>",
    "<blockquote>$500</blockquote>",
    "<style>p</style><!-- $500 -->",
  )
  expect to_text("Total: {part}$450") == "Total: $450"
}

test "a price that a style sheet hides or strikes out is left out" {
  rule = each("display: none", "text-decoration: line-through")
  expect to_text("<style>.old \{ {rule} }</style>Total: <span class=old>$500</span>$450")
    == "Total: $450"
}

test "a hidden paragraph with no end tag doesn't hide the rest" {
  expect to_text("<p hidden>Preview<p>Total: $450").trim() == "Total: $450"
}

test "cents that a style raises aren't taken for dollars" {
  expect to_text("$450<span style='vertical-align: super'>00</span>") == "$450 00"
}

fn words_in(page: Str) -> List<Text> {
  to_text(page).words().filter(word => word != "|").map(word => copy word)
}

// A style sheet, and the attribute that gives an element the style by it or without it.
fn styled(style: Str) -> (Text, Text) {
  each(
    ("", "style='{style}'"),
    ("<style>.a \{ {style} }</style>", "class=a"),
    ("<style>i, p.a, li.a, td.a, tr.a, span.a \{ {style} }</style>", "class='b a'"),
  )
}

test "an element that's left out takes nothing else with it, with or without its end tag" {
  (sheet, mark) =
    styled(each("display: none", "visibility: hidden", "text-decoration: line-through"))
  page = each(
    "one <span {mark}>old <span>old</span> old</span> two",
    "<p>one<p {mark}>old{each("</p>", "")}{each("<p>", "<div>", "<table><tr><td>")}two",
    "<div>one<p {mark}>old</div>two",
    "<ul><li>one<li {mark}>old<ul><li>old</ul>old{each("</li><li>", "<li>", "</ul>")}two",
    "<table><tr><td>one<td {mark}>old{each("</td><td>", "<td>", "<tr><td>", "</table>")}two",
    "<table><tr><td>one<tr {mark}><td><table><tr><td>old</table><td>old{each("<tr><td>", "</table>")}two",
    "<div>one <span {mark}>old</div>two",
    "<b>one <p {mark}>old</b>old</p>two",
    "<p>one <s>old</p><p>old</s> two",
  )
  expect words_in(sheet + page) == ["one", "two"]
}

test "numbers that a style sets apart aren't joined" {
  (sheet, mark) = styled(each("vertical-align: super", "display: block", "float: right"))
  page = each("$450<span {mark}>24</span>", "<span {mark}>$450</span>24")
  expect words_in(sheet + page) == ["$450", "24"]
  expect words_in("<div style='display: flex'><b>$4<i>5</i>0</b><b>24</b></div>") == ["$450", "24"]
}

test "a class that's only hidden on a small screen, or is shown again, is read" {
  sheet = each(
    "@media (max-width: 400px) \{ .a \{ display: none } }",
    ".a \{ display: none } .a \{ display: block }",
  )
  expect words_in("<style>{sheet}</style><p class=a>one") == ["one"]
}
