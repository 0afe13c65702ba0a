// People's names: what one may be, when two count as the same, and who may have which. A name is
// saved as it was typed, and share/wording.stet makes it safe to show or mail.
import error
import unicode
import server/store
import ./state { State }

pub type UserName = Text
  where not it.is_blank() and it.char_count() <= 100, "Enter a name of up to 100 characters."

const dot_above = '\u{307}'

// Two names count as the same if they only differ in capitals and spaces. Turkish pairs I with ı
// and İ with i, and a name doesn't tell its language, so those four are one letter.
pub fn name_key(name: Str) -> Text {
  folded = unicode.name_key(unicode.words(name).join(""))

  // By now an İ is an i and a dot, which may have other accents between them.
  var key = "", is_on_i = false
  for c in unicode.nfd(folded.replace("ı", "i")).chars {
    if unicode.mark_category(c) is none { is_on_i = c == 'i' }
    if not (is_on_i and c == dot_above) { key.push_char(c) }
  }

  key
}

// This isn't a unique index, since some accounts shared a name before that was refused.
pub data NameIndexes { name_key: store.Index<Text> }

pub NameIndexes is store.Indexes<Text, UserName> {
  fn add_keys(edit self, _user_id: Text, name: UserName) { @name_key.add(name_key(name)) }
}

// Growers only know each other by name, so nobody may take another's. Accounts that already share
// one can keep it.
pub fn may_be_named(db: State, user_id: Str, name: Str) -> Bool {
  holders = db.names.all_with_key(it => it.name_key, name_key(name)).keys()
  holders.is_empty() or holders.has(user_id)
}

pub fn set_name(edit db: State, user_id: Str, name: UserName) {
  // Joining can't fail with a CallError, and this becomes one.
  if not may_be_named(db, user_id, name) {
    fail error.with_sentence(
      error.bad_request(),
      "Someone else has that name, so add something to tell you apart.",
    )
  }

  db.names.put(user_id, name)
}
