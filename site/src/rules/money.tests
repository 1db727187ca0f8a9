fn plain(text: Str) -> Text { text.replace("\u{a0}", " ") }

expect plain(euros(123_450)) == "1 234,50 €"
expect plain(signed_euros(-5)) == "−0,05 €"
expect plain(signed_euros(60)) == "+0,60 €"
expect [2000, 550, 1225, 0, 10_000].map(rate_figure) == ["20", "5,5", "12,25", "0", "100"]
expect plain(rough_percent(2999)) == "29,9 %"
expect plain(rough_percent(-1)) == "−0,1 %"

test "amounts are read as French and English lists write them" {
  for typed in [
    "1234,50",
    "1 234,5 €",
    "1.234,50",
    "€1,234.50",
    "1234€50",
    "1\u{202f}234,50 € HT",
  ] {
    expect read_hundredths(typed) == 123_450
  }

  expect read_hundredths(" 96 EUR ") == 9600
  expect read_hundredths("5,5 %") == 550
}

test "what could be misread is refused" {
  typed = each("", "€", "1,234", "8.125", "-4", "12 50", "1,2,3", "1.234.56", "12,", "n/c", "1e3")
  expect read_hundredths(typed) is none
}

expect read_amount("0,00") is none
expect read_amount("1 000 000,01") is none
expect read_amount("99999999999999999999") is none

test "an amount reads back as it's shown" (cents: Amount) {
  expect read_amount(euros(cents)) == cents
}

test "no text makes the reader panic" (typed: Text) { _ = read_hundredths(typed) }
