import calls { Edit }
import tasks
import test_tabs { open_tab }
import unicode
import server/scenarios { anonymous, checkpoint, kill, start }
import ./account
import ./helpers/accounts {
  disable, invite, invited, is_taken, joining, mailed_code, name_is_taken, name_of, rename,
  signed_in,
}
import ./main { play }
import ./people

with scenarios

// ## Which names count as the same

test "no letter's capital or small form makes another name" {
  for code in 0..0x2_0000 {
    name = "a{Char.of(code) else continue}a"
    for other in [unicode.upper(name), unicode.lower(name), unicode.nfd(name)] {
      expect name_key(other) == name_key(name)
    }
  }
}

// Each row is a different letter, with the ways to write it.
table Letter | spellings: Str {
  i          | "i I ı İ I\u{307} i\u{307}"
  i_hat      | "î Î i\u{302} ı\u{302} İ\u{302}"
  i_low_dot  | "ị Ị ı\u{323} İ\u{323}"
  l          | "l L"
  s          | "s S"
  s_cedilla  | "ş Ş s\u{327}"
  z          | "z Z"
  z_dot      | "ż Ż z\u{307}"
}

fn spell(letters: [(Letter, u8)]) -> Text {
  letters
    .map(((letter, pick)) => {
      ways = letter.spellings.words().list()
      Text(ways[Int(pick) % ways.size])
    })
    .join("")
}

test "two names are the same just when they have the same letters" (
  one: List<(Letter, u8)>,
  picks: [u8; 8],
  swap: (u8, Letter),
) {
  var other = List.filled_by(one.size, at => (one[at].0, picks[at % 8]))
  expect name_key(spell(other)) == name_key(spell(one))

  if one.is_empty() { return }
  at = Int(swap.0) % one.size
  other[at].0 = swap.1
  expect (name_key(spell(other)) == name_key(spell(one))) == (swap.1 == one[at].0)
}

// ## Who may have a name

// Unlike `joined`, this fails if they're refused.
fn join(name: Str, mailbox: Str) {
  since = checkpoint()
  anonymous().send(joining(name, none, mailbox))
  anonymous().send(joining(name, mailed_code(mailbox, since), mailbox))
}

test "nobody can change to, join under or be invited under another's name" {
  play(() => {
    (manager, (ann, _), (bo, _)) = (signed_in("manager"), invited("ann"), invited("bo"))
    rename(ann, "Upper Grove")
    name = each(" upper  GROVE", "UpperGrove", "Upper\u{a0}Grove\t")
    expect rename(bo, name) fails e and is_taken(e)
    expect join(name, "cy") fails e and is_taken(e)
    expect invite(manager, name, mailbox: "di") fails e and is_taken(e)
    expect manager.send(Server.people.list()).size == 3

    rename(bo, "Upper Grove East")
    rename(ann, "UPPER GROVE")
    expect [ann, bo].map(user => name_of(user)) == ["UPPER GROVE", "Upper Grove East"]
  })
}

test "a Turkish name can't be taken again in capitals, or with other dots" {
  play(() => {
    (manager, (ann, _), (bo, _)) = (signed_in("manager"), invited("ann"), invited("bo"))
    rename(ann, "Işık Yılmaz")
    _ = invite(manager, "İpek Kaya", mailbox: "ipek")
    name = each("IŞIK YILMAZ", "ışık yılmaz", "işik yilmaz", "ipek kaya", "IPEK KAYA")
    expect rename(bo, name) fails e and is_taken(e)
    expect join(name, "cy") fails e and is_taken(e)
    expect invite(manager, name, mailbox: "di") fails e and is_taken(e)

    rename(bo, "Isik Yilmaz")
    rename(ann, "IŞIK YILMAZ")
    expect [ann, bo].map(user => name_of(user)) == ["IŞIK YILMAZ", "Isik Yilmaz"]
  })
}

// These are all different names, and no spelling below turns one into another.
table Name   | text: Str {
  grove      | "Upper Grove"
  east       | "Upper Grove East"
  ines       | "Inês Weiß"
  plain_ines | "Ines Weiß"
}

type Spelling = as_it_is | capitals | run_together | spread_out | accents_apart

fn spelled(name: Name, spelling: Spelling) -> Text {
  match spelling {
    :as_it_is => name.text
    :capitals => unicode.upper(name.text)
    :run_together => name.text.replace(" ", "")
    :spread_out => " {name.text.replace("e", "e\u{3000} ")}"
    :accents_apart => unicode.nfd(name.text)
  }
}

type Way = ann_renames | bo_renames | join | invite
type Namings = List<(Way, Name, Spelling)> where it.size <= 6

test "a name is refused just when another account has it, however it's spelled" (namings: Namings) {
  set_time_limit(2m)
  play(() => {
    (manager, ann, bo) = (signed_in("manager"), invited("ann").0, invited("bo").0)
    var held = Map<Text, Name>()
    for at, (way, name, spelling) in namings {
      account: Text = if way is :join | :invite { "new{at}" } else { way.name }
      is_free = held.all((holder, other) => holder == account or other != name)
      text = spelled(name, spelling)
      var was_accepted = true
      {
        match way {
          :ann_renames => rename(ann, text)
          :bo_renames => rename(bo, text)
          :join => join(text, account)
          :invite => _ = invite(manager, text, mailbox: account)
        }
      } catch error {
        expect is_taken(error)
        was_accepted = false
      }

      expect was_accepted == is_free
      if is_free { held[account] = name }
    }
  })
}

test "someone who joins under a name that's taken can choose another, with the same code"
    with test_tabs {
  play(() => {
    (_, tab, since) = (invited("ann"), open_tab("/"), checkpoint())
    tab.click("Create an account")
    for (field, text) in [
      ("Email", "bo@example.com"), ("Name", "Ann"), ("Password", "a-password"),
    ] {
      tab.type(field, text)
    }

    tab.click("Join")
    tab.type("Code", mailed_code("bo", since))
    tab.click("Join")
    expect tab.is_visible(name_is_taken)
    tab.type("Name", "Ann B")
    tab.click("Join")
    expect tab.is_visible("You're on the list")
  })
}

test "the forms for inviting and renaming say when a name is taken" with test_tabs {
  play(() => {
    (_, tab) = (invited("ann"), signed_in("manager").open_tab("/people"))
    tab.type("Their name", "Ann")
    tab.type("Their email", "bo@example.com")
    tab.click("Invite")
    expect tab.is_visible(name_is_taken)

    tab.visit("/account")
    tab.type("The name that other growers see", "Ann")
    tab.click("Change name")
    expect tab.is_visible(name_is_taken)
  })
}

test "a disabled account keeps its name, and so does an invitation until it's withdrawn" {
  play(() => {
    (manager, (_, ann_id), (bo, _)) = (signed_in("manager"), invited("ann"), invited("bo"))
    disable(manager, ann_id)
    for _ in 0..2 { _ = invite(manager, "Cy", mailbox: "cy") }
    for name in ["Ann", "Cy"] { expect rename(bo, name) fails e and is_taken(e) }

    cy = manager.send(Server.people.list()).first_where(it => it.is_invited) else panic("invited")
    manager.send(Server.people.withdraw(cy.id))
    rename(bo, "Cy")
  })
}

test "of two growers who take a name at once, only one gets it" {
  play(() => {
    simulate(only: [], () => {
      growers = [invited("ann").0, invited("bo").0]
      renamings = growers.map(it => Server.account.rename(Edit.of(name_of(it), "Upper Grove")))
      statuses = tasks.map_index(2, i => growers[i].post_call(renamings[i]).status())
      expect statuses.count(status => status == 200) == 1
      expect growers.count(grower => name_of(grower) == "Upper Grove") == 1
    })
  })
}

test "a manager who is added by the settings gets a name of her own" {
  play(() => {
    kill()
    start(["ADMIN_EMAIL=second@example.com"])
    expect name_of(signed_in("second")) == "Mill manager 2"
  })
}
