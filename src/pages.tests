test "tags within a line don't split its words, and the source's line breaks are spaces" {
  expect to_text("$4<b>50</b>\n per sq&#117;are<br>Valid") == "$450 per square\nValid"
  expect to_text("$450<sup>00</sup>") == "$450 00"
}

test "a table's row is one line, even with paragraphs in its cells" {
  page = "<table><tr><td><p>Total</p></td>\n<td><p>$9</p></td></tr><tr><th>Valid<td>3 days</table>"
  expect to_text(page).trim() == "Total | $9\n\nValid | 3 days"
}

test "what's hidden, struck out or quoted is left out" {
  part = each(
    "<s>$500</s>",
    "<span style='text-decoration: line-through'>$500</span>",
    "<div style='display:none'><div>a</div>$500</div>",
    "<blockquote>$500</blockquote>",
    "<style>p</style><!-- $500 -->",
  )
  expect to_text("Total: {part}$450") == "Total: $450"
}

test "a price that a style sheet hides or strikes out is left out" {
  rule = each("display: none", "text-decoration: line-through")
  expect to_text("<style>.old \{ {rule} }</style>Total: <span class=old>$500</span>$450")
    == "Total: $450"
}

test "a hidden paragraph with no end tag doesn't hide the rest" {
  expect to_text("<p hidden>Preview<p>Total: $450").trim() == "Total: $450"
}

test "cents that a style raises aren't taken for dollars" {
  expect to_text("$450<span style='vertical-align: super'>00</span>") == "$450 00"
}
