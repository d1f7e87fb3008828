fn spelled(text: Str) -> Text { Tokens(text).items.map(token => copy token.text).join(" ") }

test "words, numbers and marks are told apart" {
  expect spelled("*Lump-sum:*\u{a0}$1,200.50, a 30-day offer.")
    == "lump sum : $ 1,200.50 , a 30 day offer ."
  expect spelled("$4–5/ft²\r\n\r\nvalid_days") == "$ 4 - 5 / ft ² ¶ valid days"
}

test "a phrase matches across a wrapped line, but not across a blank one" {
  expect Tokens("per square\nfoot").after(1, ["square foot", "square"]) == 3
  expect Tokens("per square\n\nfoot").after(1, ["square foot", "square"]) == 2
  expect Tokens("up to $5").follows(2, ["up to"])
}

table Piece | text: Str {
  digit     | "4"
  letter    | "Q"
  comma     | ","
  dot       | "."
  hyphen    | "-"
  sign      | "$"
  space     | " "
  line      | "\n"
  invisible | "\u{200b}"
}

test "stamping a text's numbers as counts changes nothing else" (pieces: List<Piece>) {
  text = pieces.map(piece => piece.text).join("")
  expect Tokens(stamps.add_to(text)).items.map(token => Token { ..token, is_stamped: false })
    == Tokens(text).items
}
