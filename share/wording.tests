import messages

with Intl = messages.English {}

// The first word of a number from 0 to 100, said aloud.
fn first_word(number: Int) -> Text {
  small = "zero one two three four five six seven eight nine ten eleven twelve thirteen fourteen fifteen sixteen seventeen eighteen nineteen"
  tens = "twenty thirty forty fifty sixty seventy eighty ninety hundred"
  if number < 20 { small.words().list()[number] } else { tens.words().list()[number / 10 - 2] }
}

// These are finer than what's shown, so some are rounded up to the next whole number.
test "every chance takes the article that goes with how it's said" {
  for parts in 1..=10_000 {
    [article, percent, "chance"] = chance(parts, 10_000).words().list() else panic("three words")
    whole = percent.cut('%').0.cut('.').0.to_int() else panic("a number")
    expect article == if first_word(whole).starts_with("e") { "an" } else { "a" }
  }
}
