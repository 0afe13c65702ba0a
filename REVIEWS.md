# Reviews

## 2027-01-09, again, at 7d1c85f
Two small bugs, both in what the page shows. I found no wrong draw, no leak and no lost data. No code has changed since the review below, so its bugs still stand. This one looked mostly at accounts, partners, the replay and a real browser.

### Bugs, worst first
1. **A name that runs right to left scrambles the text after it, in the replay and the history.**
   - Input: "حسن منصور" enters 400 kg. Bo enters 350 kg, under a name that ends in the invisible U+202E. Draw, and look at the replay in Chromium. A scene's text doesn't show it, but its screenshot does.
   - Right answer: each name, and then its kilos, with nobody else's name changed. SPEC.md has growers "replay the draw to understand their result", and any member may choose these names.
   - What it did: the first heading had "400" to the left of the Arabic name and "kg" to its right. Bo's kilos read "gk 053". When Bo, gus and hal all waited, the replay listed them as "Bolah ;sug ;". When Bo had Monday and gave it back, the history read ".8 raM ,yadnoM kcab evag". Renaming him afterwards doesn't help, since a draw keeps its names.
2. **Searching a table for what it shows can find nothing.**
   - Input: with one newcomer and one disabled account, search People for "waiting" or "disabled". Or search Order of the draw for "3rd".
   - Right answer: the row that shows that word, as with "grower" or "waits".
   - What it did: found no rows, so People said "No results" while someone was waiting. "newcomer" finds them, but that word isn't on the screen.

### For the owner to decide
I saw each of these. They follow the written rules, but could hurt someone.
- **A second click on "Let in" can make a stranger a manager.** If their row stays put, "Make manager" takes that button's place, and it asks for no confirmation. Two clicks 0.7 s apart did it, though a quick double click didn't. Any manager can disable the others, read every address and draw.
- **A disabled manager's invitations still work.** Max invited Rosa as a manager, and was then disabled. Rosa's link still let her in, and she disabled the first manager. People lists the invitation, but not who sent it.
- **A partner who leaves just before the draw costs the other their week.** Flo left Ed, so both were out of the jar, and neither could join the waiting list, though the day that they wanted stayed empty. Ed wasn't mailed, and his result only says that he had too little. It says the same if a manager disabled Flo.
- **Nothing can be shut or freed after a draw.** If the press breaks down, the plan can't be changed, so that day stays on offer for hand-outs. A grower who was disabled after the draw also kept her 400 kg of Monday, while Di waited for that room.
- **A late draw tells nobody.** One at 23:00 on Saturday gave Ann Monday, with picking on Sunday, and mailed nothing. The ticket asks for that, but it's the same short notice that it mends for hand-outs.
- **Partners aren't told when their only shared day is lost.** Ed ranked Monday and Tuesday, and Flo Monday and Wednesday. On Sunday their card still gave Monday as the day that they share, and said that the draw would try it. Ed's only warning was about his own Monday, which left him Tuesday. They waited, with Tuesday and Wednesday empty.

### What I tried
- **Accounts:** inviting a member, a newcomer and someone who was already invited; joining while invited; withdrawn and expired links; a reset link across a disabling; and restarts with ADMIN_EMAIL naming a demoted manager, a disabled one or a newcomer. In 30 races between two managers who demoted or disabled each other, one was always left. In 30 between entering and being disabled, no harvest stayed.
- **Data, on the built server:** malformed arguments, one idempotency key from two people, a second server on the same folder, and a file cut short, altered or missing. It refused to start on damaged data, except for a killed server's file that was cut short. That lost its last changes, with a line in the log.
- **Seven draws of 500 growers, against a model of my own:** every day, arrival time and olive agreed, and the order fitted the odds. In Chromium, each screen that I timed for that mill opened in under a second.
- **In Chromium:** double clicks, a half-typed time, Back after signing out, and saving a form once someone else has signed in on that browser.
- **In scenes:** reordering days by mouse and by keyboard; a harvest and spare days open at once; reloading in the middle of a form; two managers editing the plan; the form for a new week left open for 13 days; a third partner; eight languages and two far time zones; and narrow and dark screens.

## 2027-01-09, at e8e6d7f
Two small bugs. I found no wrong draw, hand-out or mailed day, no leak and no lost data.

### Bugs, worst first
1. **A Turkish name can be taken again in capitals.**
   - Input: with "Işık Yılmaz" in the mill, invite or rename someone as "IŞIK YILMAZ". Likewise "Elif Aydın" and "ELIF AYDIN", or "İpek Kaya" and "ipek kaya".
   - Right answer: the second is refused, as it is for "Inês" and "INÊS". NOTES.md says that nobody gets a name that another account has, "ignoring capitals and spaces". These differ only in capitals, and aren't README.md's look-alikes.
   - What it did: accepted each one. Three accounts were named "Işık Yılmaz", "IŞIK YILMAZ" and "ışık yılmaz" at once.
2. **A SITE_URL that has a query is accepted, and then mail has no link.**
   - Input: start with `SITE_URL=https://x.example/?a=1`, and hand out a day.
   - Right answer: a link to the first screen, as the ticket asks. Or else the setting counts as wrong and the manager is warned, as with `SITE_URL=mill.example`.
   - What it did: counted mail as set up, and sent "To see your day, or to give it back: about:invalid". The link to reset a password was "about:invalid" too.

### For the owner to decide
I saw each of these. They follow the written rules, or are gaps that README.md or NOTES.md names, but could hurt someone.
- **Nobody learns that a mail isn't getting through.** Flo's mailbox refused hers, and Ed's still said "This message goes to ed and flo", so he has no reason to phone. The manager gets no warning of that, nor of a relay that takes no mail at all, such as one that lacks the TLS that a login needs. It's only logged.
- **Canceling a week and opening it again drops everyone's entry without a word.** It's the only way to change the smallest batch once someone has entered. Ann had entered, wasn't mailed or shown a notice, and wasn't on that week's draw, even as removed.
- **Olives can be saved up with fruit that doesn't exist.** A grower entered a whole day's 2,400 kg for Monday alone, against twenty others. That only fits if nobody has taken Monday yet, so she waited four weeks running and then had five olives. Waiting costs nothing, and a day that's won can be given back.
- **A look-alike name passes, and a partner can read which days you chose.** "Ann Lee" with an invisible character or a Cyrillic A was accepted beside the real one. So was a name that's only a blank (U+3164). A partner who ranked every day saw the other's only day, and then left.
- **A stranger can hold a member's name for good.** One joined as "Rosa Conti" and was never let in. Even once that account was disabled, the real Rosa couldn't be invited under her name.
- **A hand-out gives room to a disabled grower,** who isn't mailed and can't sign in to give it back. The manager's count includes them, with no warning.
- **A crash repeats the mail that's under way.** Killing the server during 60 slow mails sent 8 twice, each with its first id. An ordinary stop repeated none.
- **With SMTP=log, a hand-out's mail is used up.** It doesn't go once a real relay is set, though mail that was held for missing settings does. The manager is warned in both cases.

### What I tried
- **On the built server, with a local relay:** visitors, newcomers and growers on routes that aren't theirs; eight draws and eight hand-outs at once; a kill and a stop while mail was going; and missing or wrong mail settings and time zones.
- **Mail:** 15 ways for a mailbox to refuse, drop or hang, and ten later hand-outs while some kept at it. One mailbox held up nobody. Ten that hung at once, or a 530 that asks for a login, delayed others by under a minute. Also quoted and international addresses, and partners with odd and very long names.
- **Size:** 3,000 entries with the longest names. The draw took 0.06 s, and handing out 2,000 took 0.1 s. All were mailed within 8 s.
- **The page, in scenes:** changing, withdrawing and entering again; forms and confirmations left open across another's edit, a draw or a hand-out; a lost reply to a hand-out; kilos typed with separators in five languages; the printed timetable; the sample at a weekend; and random clicks as four people.
