// Mails growers the day that a hand-out has given them. The hand-out only queues their letters, so
// trouble with mail can't delay or change it.
import error
import json { Json }
import messages
import smtp
import time { Date }
import server/backend
import server/backend { Tx }
import server/jobs
import server/mail
import ../share/history { Move }
import ./late_day
import ./late_day { LateDay }
import ./mail_settings
import ./mail_settings { Mailer }
import ./state { database }

// Each grower has their own, since partners mustn't see each other's addresses. `event_at` is the
// hand-out's position in the week's history, and `mailed` has all of the entry's growers who get
// one.
data Letter { grower_id: Text, monday: Date, event_at: Int, mailed: List<Text> }

Letter is Json { is_saved = true }

data Letters {}

Letters is jobs.Queue {
  name = "late_days"
  Value = Letter
}

pub fn queue(edit tx: Tx, monday: Date, event_at: Int, placed: [Move]) {
  for move in placed {
    ids = move.entry.shares.map(share => share.grower_id)
    mailed = ids.filter(id => has_enabled_account(tx, id))
    for grower_id in mailed {
      Letters {}.add(edit tx, grower_id, Letter {
        grower_id,
        monday,
        event_at,
        mailed: copy mailed,
      })
    }
  }
}

// Sample growers have no accounts. This is all that a hand-out may learn about one.
pub fn has_enabled_account(tx: Tx, grower_id: Str) -> Bool {
  claim result == (tx.members.get(grower_id)?.disabled == false)

  tx.members.get(grower_id) is some(member) and not member.disabled
}

// Sends the letters until the server stops. `account_mail.send_links` logs what's wrong with the
// settings.
pub fn send_letters() {
  (mailer, site_url) = mail_settings.read_all() catch _ { return }

  // Even a refusal may pass, so a letter is tried for as long as it's due.
  options = jobs.Options { give_up: :not_ever }
  Letters {}.run_calls(database, :one_peer, job => send(mailer, site_url, job), options)
}

fn send(mailer: Mailer, site_url: Href, job: jobs.Job<Letter>) {
  // With a second recipient, a grower would see their partner's address.
  claim before mail.try_send_smtp_if(_, _, sent, _, _, _) {
    sent.to.size == 1 and sent.cc.is_empty() and last still_due(job.value) returned some(_)
  }

  letter = job.value
  news = still_due(letter) else return
  message = with Intl = messages.English {} {
    smtp.Mail {
      sender: smtp.Mailbox { name: "", address: mailer.sender },
      to: [smtp.Mailbox { name: "", address: address_of(letter.grower_id) }],
      subject: news.subject(),
      text: news.text(letter.mailed, "{site_url}/"),
    }
  }

  // A relay can be slow, so this asks again just before the mail is complete.
  jobs.require_sent(
    mail.try_send_smtp_if(
      mailer.relay,
      job.idempotency_key,
      message,
      confirm: () => still_due(letter) is not none,
    )
  )
}

// A letter is due until its day is given back or begins.
fn still_due(letter: Letter) -> LateDay? {
  today = backend.server_zone().to_local(Clock.now()).date
  db = database.state()
  drawn = db.draws.get(letter.monday) else panic("a draw is never removed")
  lineup = db.lineup_of(letter.monday, drawn)
  news = try late_day.given(drawn, lineup, letter.event_at, letter.grower_id)
  if drawn.week.has_begun(news.day, today) { none } else { news }
}

fn address_of(grower_id: Str) -> smtp.Address {
  member = database.members().get(grower_id) else panic("only an invitation is ever removed")
  smtp.Address.parse_international(member.name)
    else fail jobs.give_up(error.other("the account's name isn't an email address"))
}
