import sim
import unicode
import ../share/week { week_of }
import ./rules { put_harvest }

// The later half of the growers have each asked the next one to press with them.
fn with_requests(growers: Int) -> State {
  var db = State { open_week: week_of(8) }
  ids = List.filled_by(growers, number => number.zero_pad(4))
  for id in ids { put_harvest(edit db, id, 100) }
  for at in growers / 2..growers - 1 {
    pair = ids[at..at + 2]
    db.proposals.put(proposal_key(pair), Proposal { growers: pair, agreed: [ids[at]] })
  }

  db
}

// Drawing and canceling both close the week, so if this took too long, nothing could end it.
test "closing a week of twice the size takes about twice the work" {
  costs = [200, 400].map(growers => {
    var db = with_requests(growers)
    bytes = sim.bytes_allocated(() => db.close_week())
    expect db.harvests.size() + db.rankings.size() + db.proposals.size() == 0
    bytes
  })

  expect costs[1] < 3 * costs[0]
}

// ## Names

test "no letter's capital or small form makes another name" {
  for code in 0..0x2_0000 {
    name = "a{Char.of(code) else continue}a"
    for other in [unicode.upper(name), unicode.lower(name), unicode.nfd(name)] {
      expect name_key(other) == name_key(name)
    }
  }
}

// Each row is a different letter, with the ways to write it.
table Letter | spellings: Str {
  i          | "i I ı İ I\u{307} i\u{307}"
  i_hat      | "î Î i\u{302} ı\u{302} İ\u{302}"
  i_low_dot  | "ị Ị ı\u{323} İ\u{323}"
  l          | "l L"
  s          | "s S"
  s_cedilla  | "ş Ş s\u{327}"
  z          | "z Z"
  z_dot      | "ż Ż z\u{307}"
}

fn spell(letters: [(Letter, u8)]) -> Text {
  letters
    .map(((letter, pick)) => {
      ways = letter.spellings.words().list()
      Text(ways[Int(pick) % ways.size])
    })
    .join("")
}

test "two names are the same just when they have the same letters" (
  one: List<(Letter, u8)>,
  picks: [u8; 8],
  swap: (u8, Letter),
) {
  var other = List.filled_by(one.size, at => (one[at].0, picks[at % 8]))
  expect name_key(spell(other)) == name_key(spell(one))

  if one.is_empty() { return }
  at = Int(swap.0) % one.size
  other[at].0 = swap.1
  expect (name_key(spell(other)) == name_key(spell(one))) == (swap.1 == one[at].0)
}
