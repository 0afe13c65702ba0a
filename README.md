# Olive Mill Draw

A cooperative's weekly lottery for pressing times. Growers estimate their kilos and rank their days, and small harvests agree to share a batch. When the manager closes entries, olives come out of a painted jar one by one, and each entry takes its best remaining day. Whoever misses the best day that the jar could have given them gets an extra olive next time. Everyone then sees when to pick, and can replay the draw to see why.

Entries that got no day go on a waiting list, where they rank spare days. A grower who can't use their day gives it back, and the manager hands out the free room in the order of the list. Growers who get a day that way are mailed it. The timetable shows each week as it stands now, with all that has happened since its draw.

NOTES.md has the rules, and the questions that are still open.

## Trying it

    ADMIN_EMAIL=you@example.com ADMIN_PASSWORD=a-long-password stet run --watch

Open http://127.0.0.1:8081 and sign in with those, as the manager. Under **Run the mill**, open a week, hand out free room, or press **Try it with sample growers**. Draws can never be removed, so keep the sample out of a real mill's data.

Anyone else joins with a code that's mailed to them, which `stet run` prints, and then waits to be let in under **People**. Managers can invite people too, and can demote or disable each other, which withdraws that manager's unused invitations.

Nobody can take a name that another account has, ignoring capitals and spaces. A name doesn't tell its language, so i, I, ı and İ count as one letter. Any other accent makes a different name, so "Isik" is accepted beside "Işık". **Look-alike spellings still pass,** such as a zero for an O, a letter from another alphabet, or an added accent or invisible character. So check with a would-be partner before you agree.

`stet test` runs the tests, and `stet prove` the proofs. The tests and `stet run --watch` need Node 22.15 or later.

## How sure the rules are

The proofs cover the changes that this version makes, so draws that were saved earlier aren't checked again. **The names on a draw or in its history, the clock time that a grower is told to arrive, and all that the page shows are only tested.**

**Proved for every change that anyone can make,** including kinds that are added later. The server also checks these each time.
- A saved draw is never changed, rerun or removed. Only a manager plans a week or draws one.
- No day in a draw has more fruit than its plan allows, and nobody is in a draw twice.
- Each entry took the first of its choices that still had room for all its fruit, and waited only if none had. Nobody has a day that they didn't rank.
- Nobody has a day whose picking day had begun by the draw's date, and every later day was offered in full.
- The entries that were left out of the jar are exactly those that were short of a batch.
- Only a manager can change someone else's name.
- Only a manager can change who is noted as an invitation's sender, and can't note anyone but themselves. **That an invitation is withdrawn when its sender is put out is only tested.**

**Proved in the same way, except for loading the sample.** A manager can only load it in a mill that has no weeks, and the server then checks that all of its growers are made up.
- A draw is of the open week, has its plan, and closes it.
- A draw has everyone who was still entered and nobody else, each with the kilos, ranking and olives that were saved for them.
- Everyone who entered and didn't withdraw is on the draw's record exactly once. If a manager removed their harvest and they didn't enter again, it says so, with the kilos and who did it. **Canceling a week throws its entries away with no trace,** even if the same week is then opened again and drawn.
- Partners are in a draw as one entry, with nobody else, so they're placed together or wait together.
- A grower who gets their entry's best possible day goes back to one olive, and one who misses it gains exactly one. Nothing else changes anyone's olives. So an olive is only gained when an earlier entry has taken room that this one wanted and could have had. Nothing checks that the fruit is real.
- Nobody enters or changes kilos or days for someone else, though a manager can remove a harvest. A newcomer can't enter.
- No account gets a name that counts as the same as another's. Which spellings count as the same is only tested.
- Nobody's yes to a partner is saved by someone else, apart from the sample's growers'.

**Proved for every change after a draw,** and checked each time. The claims are in src/state.stet and src/promises.stet.
- Only a manager hands out. A hand-out goes down the list in order, and each entry takes the earliest free room for all its fruit, on the first of its spare days that's on offer and has any. An entry is only left waiting if none had room at its turn. The others keep their places and spare days, and a hand-out that places nobody isn't saved. The order of partners' combined spare days is only tested.
- An entry keeps its day, and its part of that day, until all of its real growers have said to give it back. It then goes to the end of the list, with no spare days. A day that has begun can't be given back.
- Each of the jar's entries is in the week once, with the draw's partners and kilos. No two hold the same part of a day, and no day has more fruit than the draw offered. For an earlier version's draw, this assumes that the draw itself overfilled no day.
- A late entry only gets a day that all of its real growers ranked as a spare one, and whose picking day hadn't begun by the hand-out's date. Hand-outs and givings back are dated by the server's time zone.
- Only a grower can change their own spare days, or their own yes to giving back. Both are cleared when the entry is placed or gives back its day.
- The history is only added to. Each giving back and hand-out is in it, with its time, its entries and their days.

**Proved about the mail after a hand-out:**
- Looking up what a hand-out gave a grower can only find the day and time that it gave their entry, whatever has happened since. It finds nothing once that day has been given back. For an earlier version's draw, this assumes that nobody is in it twice.
- **That a mail says what that lookup found, goes to the right grower, and stops once its day is given back or begins, is only tested.**
- Each mail is addressed to one person, with nobody in Cc.
- A hand-out can't use the network or read the mail settings, which the compiler checks. So it never waits for a mail.

**Proved for the functions that make a draw:**
- A lone grower's choices are their ranking, in its order. Partners' are the days that all of them ranked, by the sum of their places, with a tie going to the earlier day. So a day is never tried after one that they all like less.
- An entry's olives are the exact average of its growers'. When the next olive is chosen, each entry holds as many of the tickets as it has parts of an olive. That the draw's order follows those tickets is only tested.
- The manager's draw is dated by the server's time zone. If it's refused, that's before any ranking is read or any olive is pulled.

**Proved about rankings before the draw,** in src/privacy.stet:
- To anyone but its grower and their partners, a ranking makes no difference to any reply or refusal. That includes the manager, someone who has asked to be a partner, and someone who has left the batch.
- To a partner, its order makes no difference. **A partner can find out which days are in it,** by ranking every day themselves. If it has one day, that's all of it. They also keep what they learned if they leave.
- These proofs take one call at a time, so it's only tested that no call saves a copy of a ranking where others can see it. They don't cover how long a reply takes, or a panic.
- They leave out the calls for signing in, passwords, managing people, the mail warning and loading the sample. The compiler checks that those, and any new call, can only read the caller's own ranking, though one could still test an exact guess at another's. Loading the sample is exempt, since it makes draws.

**Checked by the compiler about email addresses:** no export about weeks, harvests, partners or draws can learn more of an account than whether it's enabled, so none can put an address in a reply or a refusal. That includes one that's added to those files later. The exports for accounts and people are only tested, and so is that a mail's text has nobody's address.

**Checked on every change,** which is refused if it breaks one, and tested, but not proved:
- Nobody gets a partner without agreeing. The proofs above take the saved partners as they find them.
- Only small harvests have partners, and no more than ten share a batch.
- Each harvest has a ranking, and entries go when their week closes.
- The date of a draw, a giving back or a hand-out is within a day of UTC's. That's all that the rules can tell, since they can't read the time zone.

**Only tested:**
- That fair requests are accepted and saved as they were sent, that a grower is shown every request to be partners that still stands, that saying no ends a request, and that leaving a batch ends the partnership. Generated seasons are played on the server and on a plain model.
- That fair spare days, givings back and hand-outs are accepted, that a spare day has to be on offer and big enough when it's ranked, that partners' spare days are put in order as in the draw, and that the manager's count is what a hand-out then places. Generated weeks are played on the server and on a plain model, which notes who holds each kilo of each day.
- That each placed grower is mailed, apart from sample and disabled ones, and that mail is kept through outages, refusals, restarts and crashes until its day begins. The same model says who is mailed what. **A mail can arrive twice,** if the server stops or the relay hangs just as it's taken. Both copies have the same id, so many mailboxes show one.
- That an earlier version's hand-outs mail nobody. A scene runs on such data, in test/handed_out_before_mail.
- That a week which an earlier version drew has its waiting list. A scene runs on such data, in test/drawn_before_lists.
- That an invitation lasts just as long as whoever sent it last is an enabled manager, and that the confirmation counts those that will go. Generated runs are played on the server and on a plain model, and test/invited_before_senders has an invitation with no known sender.
- That no click on a person's row changes their role to or from manager until a question is answered.
- That partners' card gives just the shared days that a draw could give them, and warns when there's none. Generated plans and dates are compared with the real draw.
- That no name reorders the text around it. The tests check that each screen and mail sets such names apart with Unicode's marks for that, but not how a browser or a mailbox then draws them. A mail program that doesn't know those marks may still misplace a right-to-left name.
- That a day can't be ranked once its picking day has begun, and that the manager is told which days a late draw loses.
- That a draw follows the plan that's on the manager's screen. The proofs are about the saved one.
- The odds, by counting thousands of draws.
- That no mutation copies a ranking to where others can see it. Scenes are played twice with different rankings, comparing all that's sent to a grower, the manager, a partner and a former partner.
- That an older draw's result and replay still say what they did. A scene runs on data that such a version saved, in test/old_data.
- That nothing sent to a grower depends on another's email address. A scene of their calls and refusals is played twice, with different addresses.
- That the page fits a phone and a desktop with the longest names.
- Who may use each route, accounts, and how a draw's record becomes a grower's result.

The draw's random numbers come from the server, and the replay shows its record. Whoever runs the server has to be trusted not to tamper with either, or to restore an old backup.

## Finding your way
- share/ has the lottery's own logic, which both sides use. Start with placing.stet and olives.stet.
- src/ is the server. state.stet has the data and its rules, access.stet says who may see what, draws.stet makes the draw, waiting_list.stet and lineup.stet have what comes after it, late_mail.stet mails a hand-out's days, and privacy.stet proves that rankings stay hidden.
- site/ is the page, which starts in site/src/app.stet.

The page uses Stet's look, data tables, sortable list, tabs, dialogs, toasts, tooltips and icons. It leaves out the combobox, since choosing a partner means comparing a few harvests' kilos and olives side by side, and menus, since no row has more than two buttons. The timetable's days, its waiting list and its history are plain lists, and not data tables, since they're laid out for printing and their order is the point. The history gives dates, since a relative time would be wrong on paper.

## Putting it online
Stet's pages are experimental, and `stet doc KNOWN.pages` lists their known bugs.

For a hosting service, run `stet release --verify --target x86_64-linux-gnu` and then `stet deploy docker`, which adds a Dockerfile and out/backup. Ship everything in out/, and give it these settings. `stet doc DEPLOY BACKUPS` has the rest.
- HOST=0.0.0.0 serves other machines, and PORT is 8080 by default. HOSTS lists the names that people call it by, separated by commas, such as notes.example.com or a router's nas.lan or nas.fritz.box. The server refuses any other, apart from an address or a local name such as localhost.
- STET_BEHIND_PROXY=https says that a proxy in front of it handles TLS. With no proxy, as on a local network, set it to `none`. Passwords and cookies then travel unencrypted.
- DATA is the folder that it saves in, which has to be on a disk that lasts. After the first start, set DATA_THERE=1, so that it won't start empty if that disk is missing. Back it up with `out/backup --from FOLDER --to NEW_FOLDER`, and never with cp.
- ADMIN_EMAIL and ADMIN_PASSWORD add a manager. Use an address that's yours, since its mail can reset the password. If no manager can sign in, a new address adds another.
- TZ is the mill's time zone, such as Europe/Rome, which decides when a day has begun.
- SMTP is the mail relay's HOST:PORT, and SMTP_LOGIN is user:password@HOST if it needs a login. MAIL_FROM is the sender's address, and SITE_URL is where a mail's links lead. Without them, nobody can join, and the manager's screen says that she has to tell people of a hand-out herself.
