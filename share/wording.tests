import messages

with Intl = messages.English {}

// The first word of a number from 0 to 100, said aloud.
fn first_word(number: Int) -> Text {
  small = "zero one two three four five six seven eight nine ten eleven twelve thirteen fourteen fifteen sixteen seventeen eighteen nineteen"
  tens = "twenty thirty forty fifty sixty seventy eighty ninety hundred"
  if number < 20 { small.words().list()[number] } else { tens.words().list()[number / 10 - 2] }
}

// These are finer than what's shown, so some are rounded up to the next whole number.
test "every chance takes the article that goes with how it's said" {
  for parts in 1..=10_000 {
    [article, percent, "chance"] = chance(parts, 10_000).words().list() else panic("three words")
    whole = percent.cut('%').0.cut('.').0.to_int() else panic("a number")
    expect article == if first_word(whole).starts_with("e") { "an" } else { "a" }
  }
}

// ## Names

// A browser or a mailbox lays out what's between an isolate's two marks by itself, and takes it for
// one neutral sign in the text around it (Unicode's UAX #9). This puts those parts in brackets.
// The end of a paragraph ends them too.
pub fn bracketed(text: Str) -> Text {
  var shown = "", depth = 0
  for c in text.chars {
    if c is '\u{2066}'..='\u{2068}' {
      shown.push_char(if depth == 0 { '⟦' } else { c })
      depth += 1
    } else if c == '\u{2069}' and depth > 0 {
      depth -= 1
      shown.push_char(if depth == 0 { '⟧' } else { c })
    } else {
      if depth > 0 and c is '\n' | '\r' | '\u{1c}'..='\u{1e}' | '\u{85}' | '\u{2029}' {
        shown.add("⟧")
        depth = 0
      }

      shown.push_char(c)
    }
  }

  shown
}
