# Reviews

## 2027-01-09, at e8e6d7f
Two small bugs. I found no wrong draw, hand-out or mailed day, no leak and no lost data.

### Bugs, worst first
1. **A Turkish name can be taken again in capitals.**
   - Input: with "Işık Yılmaz" in the mill, invite or rename someone as "IŞIK YILMAZ". Likewise "Elif Aydın" and "ELIF AYDIN", or "İpek Kaya" and "ipek kaya".
   - Right answer: the second is refused, as it is for "Inês" and "INÊS". NOTES.md says that nobody gets a name that another account has, "ignoring capitals and spaces". These differ only in capitals, and aren't README.md's look-alikes.
   - What it did: accepted each one. Three accounts were named "Işık Yılmaz", "IŞIK YILMAZ" and "ışık yılmaz" at once.
2. **A SITE_URL that has a query is accepted, and then mail has no link.**
   - Input: start with `SITE_URL=https://x.example/?a=1`, and hand out a day.
   - Right answer: a link to the first screen, as the ticket asks. Or else the setting counts as wrong and the manager is warned, as with `SITE_URL=mill.example`.
   - What it did: counted mail as set up, and sent "To see your day, or to give it back: about:invalid". The link to reset a password was "about:invalid" too.

### For the owner to decide
I saw each of these. They follow the written rules, or are gaps that README.md or NOTES.md names, but could hurt someone.
- **Nobody learns that a mail isn't getting through.** Flo's mailbox refused hers, and Ed's still said "This message goes to ed and flo", so he has no reason to phone. The manager gets no warning of that, nor of a relay that takes no mail at all, such as one that lacks the TLS that a login needs. It's only logged.
- **Canceling a week and opening it again drops everyone's entry without a word.** It's the only way to change the smallest batch once someone has entered. Ann had entered, wasn't mailed or shown a notice, and wasn't on that week's draw, even as removed.
- **Olives can be saved up with fruit that doesn't exist.** A grower entered a whole day's 2,400 kg for Monday alone, against twenty others. That only fits if nobody has taken Monday yet, so she waited four weeks running and then had five olives. Waiting costs nothing, and a day that's won can be given back.
- **A look-alike name passes, and a partner can read which days you chose.** "Ann Lee" with an invisible character or a Cyrillic A was accepted beside the real one. So was a name that's only a blank (U+3164). A partner who ranked every day saw the other's only day, and then left.
- **A stranger can hold a member's name for good.** One joined as "Rosa Conti" and was never let in. Even once that account was disabled, the real Rosa couldn't be invited under her name.
- **A hand-out gives room to a disabled grower,** who isn't mailed and can't sign in to give it back. The manager's count includes them, with no warning.
- **A crash repeats the mail that's under way.** Killing the server during 60 slow mails sent 8 twice, each with its first id. An ordinary stop repeated none.
- **With SMTP=log, a hand-out's mail is used up.** It doesn't go once a real relay is set, though mail that was held for missing settings does. The manager is warned in both cases.

### What I tried
- **On the built server, with a local relay:** visitors, newcomers and growers on routes that aren't theirs; eight draws and eight hand-outs at once; a kill and a stop while mail was going; and missing or wrong mail settings and time zones.
- **Mail:** 15 ways for a mailbox to refuse, drop or hang, and ten later hand-outs while some kept at it. One mailbox held up nobody. Ten that hung at once, or a 530 that asks for a login, delayed others by under a minute. Also quoted and international addresses, and partners with odd and very long names.
- **Size:** 3,000 entries with the longest names. The draw took 0.06 s, and handing out 2,000 took 0.1 s. All were mailed within 8 s.
- **The page, in scenes:** changing, withdrawing and entering again; forms and confirmations left open across another's edit, a draw or a hand-out; a lost reply to a hand-out; kilos typed with separators in five languages; the printed timetable; the sample at a weekend; and random clicks as four people.
