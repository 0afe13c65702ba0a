import messages
import unicode
import ./entry { Share }

with Intl = messages.English {}

// The first word of a number from 0 to 100, said aloud.
fn first_word(number: Int) -> Text {
  small = "zero one two three four five six seven eight nine ten eleven twelve thirteen fourteen fifteen sixteen seventeen eighteen nineteen"
  tens = "twenty thirty forty fifty sixty seventy eighty ninety hundred"
  if number < 20 { small.words().list()[number] } else { tens.words().list()[number / 10 - 2] }
}

// These are finer than what's shown, so some are rounded up to the next whole number.
test "every chance takes the article that goes with how it's said" {
  for parts in 1..=10_000 {
    [article, percent, "chance"] = chance(parts, 10_000).words().list() else panic("three words")
    whole = percent.cut('%').0.cut('.').0.to_int() else panic("a number")
    expect article == if first_word(whole).starts_with("e") { "an" } else { "a" }
  }
}

// ## Names

// A browser or a mailbox lays out what's between an isolate's two marks by itself, and takes it for
// one neutral sign in the text around it (Unicode's UAX #9). This puts those parts in brackets.
// The end of a paragraph ends them too.
pub fn bracketed(text: Str) -> Text {
  var shown = "", depth = 0
  for c in text.chars {
    if c is '\u{2066}'..='\u{2068}' {
      shown.push_char(if depth == 0 { '⟦' } else { c })
      depth += 1
    } else if c == '\u{2069}' and depth > 0 {
      depth -= 1
      shown.push_char(if depth == 0 { '⟧' } else { c })
    } else {
      if depth > 0 and c is '\n' | '\r' | '\u{1c}'..='\u{1e}' | '\u{85}' | '\u{2029}' {
        shown.add("⟧")
        depth = 0
      }

      shown.push_char(c)
    }
  }

  shown
}

const right_to_left_scripts = """
  Adlm Arab Armi Avst Chrs Cprt Elym Gara Hatr Hebr Hung Khar Lydi Mand Mani Mend Merc Mero Narb Nbat
  Nkoo Orkh Ougr Palm Phli Phlp Phnx Prti Rohg Samr Sarb Sidt Sogd Sogo Syrc Thaa Yezi
  """

fn is_direction_mark(c: Char) -> Bool {
  c is '\u{61c}' | '\u{200f}' | '\u{202a}'..='\u{202e}' | '\u{2066}'..='\u{2069}'
}

// It has to close each isolate, and have nothing outside them that could reorder other text.
pub fn keeps_its_order(text: Str) -> Bool {
  // The text's own brackets mustn't pass for an isolate's.
  shown = bracketed(text.replace("⟦", "[").replace("⟧", "]"))
  var is_apart = false
  for c in shown.chars {
    if c is '⟦' | '⟧' { is_apart = c == '⟦' }
    can_reorder = is_direction_mark(c) or right_to_left_scripts.contains(unicode.script(c).label)
    if can_reorder and not is_apart { return false }
  }

  not is_apart
}

expect keeps_its_order("\u{2068}ח\u{202e}\u{2069}, 5")

expect ["ח", "a\u{202e}", "\u{2068}a", "\u{2068}\u{2067}a\u{2069}", "\u{2068}a\nח\u{2069}"].all(
  text => not keeps_its_order(text)
)

fn beside_flo(name: Str) -> Text {
  shares = [Text(name), "Flo"].map(it => {
    Share { grower_id: it, name: it, kilos: 200, misses: 0, ranking: [:monday] }
  })

  "By {entry(Entry { shares })}, 400 kg"
}

fn letters_of(text: Str) -> Text {
  unicode.split_where(text, c => not unicode.is_letter(c)).join("")
}

const odd_chars = "Boحד7٧ (\n\t\u{1c}\u{85}\u{2029}\u{61c}\u{200e}\u{200f}\u{202a}\u{202b}\u{202c}\u{202d}\u{202e}\u{2066}\u{2067}\u{2068}\u{2069}"

test "no name reorders the text around it, or loses a letter" (picks: List<u8>) {
  choices = unicode.char_indices(odd_chars).list()
  name = picks.map(pick => "{choices[Int(pick) % choices.size].1}").join("")
  line = beside_flo(name)
  expect keeps_its_order(line) and line.ends_with(" and Flo, 400 kg")
  expect letters_of(line) == "By{letters_of(name)}andFlokg"

  // A name that's in two parts would have them from left to right, whatever its own direction.
  expect bracketed(line).split_text("⟦").list().size <= 2
}

test "nor does any one character" {
  for code in 0..0x2_0000 {
    expect keeps_its_order(beside_flo("{Char.of(code) else continue}"))
  }
}
