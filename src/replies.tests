test "quoted lines are dropped, and answers between them are kept" {
  expect without_earlier_mail("> Can you do $400?\nNo, $450.\n>> older\nBob")
    == "\nNo, $450.\n\nBob\n"
}

test "an earlier message ends the sender's own text" {
  history = each(
    "-----Original Message-----",
    "---------- Forwarded message ---------",
    "Begin forwarded message:",
    "From: Ann\nSent: Monday\nTo: Bob\nSubject: Roof",
    "*From:* Ann\n*Date:* Monday\n*Subject:* Roof",
  )
  expect without_earlier_mail("See below.\n{history}\nTotal: $9,000") == "See below.\n"
}

test "a letterhead isn't an earlier message" {
  letter = "From: Acme Roofing\nDate: Jan 4\nTotal: $9,000\n"
  expect without_earlier_mail(letter) == letter
}
