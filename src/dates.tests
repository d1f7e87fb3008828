const fifth = time.Date.of(2027, 1, 5) else panic("that's a date")

test "the usual ways to write a date" {
  date = each(
    "2027-01-05",
    "1/5/2027",
    "01/05/27",
    "Tuesday, January 5th, 2027",
    "Jan. 5 2027",
    "5 Jan 2027",
    "Tue 5th of January 2027",
    "the 5th of January, 2027",
  )
  expect find(Tokens("Date: {date}")) == [:issued(fifth)]
  expect find(Tokens("our quote dated {date}.")) == [:issued(fifth)]
  expect find(Tokens("Valid until | {date}")) == [:ends(fifth)]
}

test "a date with no year, or that isn't on the calendar, is unclear" {
  expect find(Tokens("Expires {each("Jan 5", "1/5", "2/30/2027", "Jan 5, 10 am")}")) == [:unclear]
}

test "a date with dots is unclear, since it often has its day first" {
  expect find(Tokens("Date: {each("11.01.2026", "1.11.26", "2026.11.01")}")) == [:unclear]
  expect find(Tokens("Expires 1.5 days after delivery")) == []
}

test "other dates aren't the quote's" {
  expect find(
    Tokens(each("Start date: 1/5/2027", "expires in 30 days", "per plans dated 3/1/2024"))
  ) == []
}
