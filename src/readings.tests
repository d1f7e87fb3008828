fn skip(line: Int, source: Str, sender: Str, why: Str) -> Reading {
  Reading { line, name: Name { source, sender }, action: :skip(why) }
}

// What's wrong with the file, or "" if nothing is.
fn fault_in(text: Str) -> Text {
  _ = parse(text) catch fault { return "{fault}" }
  ""
}

test "readings are set apart by blank lines, and their fields come in any order" {
  text = "\nSource: box #2\nFrom: Dale\nSkip: withdrawn: 4:30\n\n \t\nSkip: mine\nSource: a.txt"
  saved = "{each("", "\u{feff}")}{text}{each("", "\n", "\n\n")}".replace("\n", each("\n", "\r\n"))
  expect parse(saved)
    == [skip(2, "box #2", "Dale", "withdrawn: 4:30"), skip(7, "a.txt", "", "mine")]
}

test "spaces around a value are ignored, and those inside it are kept" {
  gap = each("", "   ", "\t", "\u{a0}")
  expect parse("\u{feff}Source:{gap}a  b{gap}\nSkip:{gap}no{gap}") == [skip(1, "a  b", "", "no")]
}

test "an empty file has no readings" { expect parse(each("", "\u{feff}", "\n", " \r\n\r\n")) == [] }

test "a reading that breaks the form is faulty at the line where it starts" {
  (reading, problem) = each(
    ("Source: a\nSkip: no\nand more", Problem.not_a_field("and more")),
    ("Source: a\nSkip", Problem.not_a_field("Skip")),
    ("Source: a\nskip: no", Problem.not_a_field("skip: no")),
    ("Source: a\nSkip: no\nNote: hi", Problem.not_a_field("Note: hi")),
    ("Source: a\nSkip: no\nSource: b\nSkip: no", Problem.repeated(:source)),
    ("Source: a\nSkip: no\nSkip: no", Problem.repeated(:skip)),
    ("Source: a\nFrom:\nSkip: no", Problem.empty(:from)),
    ("Source: a\nSkip:  ", Problem.empty(:skip)),
    ("From: Dale\nSkip: no", Problem.no_source),
    ("Source: a\nFrom: Dale\n\nSkip: no", Problem.no_action),
  )
  expect fault_in("Source: z\nSkip: fine\n\n{reading}\n\nworse") == "line 4: {problem}"
}

test "no line is ignored" (lines: List<(Field?, Text)>) {
  text = lines.map(((field, rest)) => "{field.map(it => "{it.label}: ") else ""}{rest}").join("\n")
  readings = parse(text) catch _ { return }
  fields = readings.sum(reading => if reading.name.sender.is_empty() { 2 } else { 3 })
  expect fields == text.lines().count(line => not unicode.trim(line).is_empty())
}
