# Olive Mill Draw

This is a web app for a cooperative's olive mill, where everyone's fruit ripens in the same fortnight. It shares out each week's pressing days by a lottery that anyone can replay.

Growers estimate their kilos and rank their days, and those with too little for a batch agree to press together. When the manager closes entries, olives come out of a painted jar one by one, and each entry takes its best remaining day. Whoever misses the best day that the jar could have given them gets an extra olive next time.

Entries that got no day go on a waiting list, where they rank spare days. A grower who can't use their day gives it back, and the manager hands out the free room in the order of the list. Growers who get a day that way are mailed it. The timetable shows each week as it stands now.

SPEC.md is the owner's brief, NOTES.md has the detailed rules, and AGENTS.md shows a programmer around the code.

## Drawing your first week

You need Stet, and Node 22.15 or later. Start the server from this folder:

    ADMIN_EMAIL=you@example.com ADMIN_PASSWORD=a-long-password stet run --watch

1. Open http://127.0.0.1:8081, and sign in with that address and password. You are the manager.
2. Go to **Run the mill**, and press **Try it with sample growers** and then **Load the sample**. That adds 21 made-up growers, who have entered next week's draw.
3. On the screen that opens, type 400 under **Kilos you expect to pick**. Press **Tuesday** and **Wednesday**, and then **Enter the draw**.
4. Go back to **Run the mill**, and press **Close entries and draw** and then **Draw now**. The replay starts, and explains each olive as it comes out.
5. Press **Timetable**. It gives your own result, who comes to the mill when, and who is waiting.

The server saves all that in the folder data/. To start afresh, stop it and delete that folder.

In a real mill, leave the sample out, and open a week under **Run the mill** instead. Growers join with a code that's mailed to them, which `stet run` prints, and wait for you to let them in under **People**. You can also invite them there.

## What is proved, and what is only tested

`stet prove` runs the proofs, and `stet test` runs the tests. A proof covers every input, while a test tries some. The known limits, below, say where the proofs stop.

### Proved
- **A draw happens once.** Only a manager plans or draws a week, and a saved draw is never changed, rerun or removed.
- **Everyone is counted.** A draw has each grower who was still entered, exactly once, with the kilos, ranking and olives that were saved for them. Partners are one entry. Only entries that are short of a batch stay out of the jar, and a harvest that a manager removed is on the record.
- **Days go by the rule.** Each entry takes its best day that still has room, and only waits if none has. No day is overfilled, and nobody gets one that they didn't rank or whose picking day had begun. Partners' days go by the sum of their places.
- **Olives are earned.** Getting the best possible day takes a grower back to one olive, missing it adds one, and nothing else changes them. An entry has its growers' exact average, and that share of the tickets when the next olive is chosen.
- **The waiting list is followed.** Only a manager hands out. A hand-out goes down the list, gives only days that an entry asked for and can still pick for, and passes over nobody who would fit. No day is overfilled afterwards.
- **A day stays yours.** An entry keeps its day, and its part of that day, until all of its real growers give it back. Each giving back and hand-out goes in a history that's only added to.
- **Nobody acts for you.** Nobody else can enter or change your harvest, though a manager can remove it. Nor can they save your yes to a partner, rank your spare days or give back your day. No account gets a new name that counts as the same as another's.
- **Rankings stay hidden.** Until the draw, your partners can learn which days are in your ranking, but not their order. To anyone else, even the manager, it makes no difference to the reply to any call about weeks, harvests, partners or draws.
- **Addresses stay hidden.** None of those calls can look up an email address, and each mail about a hand-out is addressed to one person. A hand-out never waits for its mail.

### Checked on every change, but not proved
The server refuses any change that would break one of these rules.
- Nobody gets a partner without agreeing. Only small harvests have partners, and no more than ten share a batch.
- Each harvest has a ranking, and entries go when their week closes.
- A draw, a giving back or a hand-out is dated within a day of UTC's date.

### Only tested
- Fair requests are accepted and saved as they were sent. Generated seasons, waiting lists and invitations are played on the server and on plain models, which have to agree.
- Olives come out as often as their odds say, over thousands of draws.
- The page shows the right things, including each grower's result, arrival time and the names on a draw. It fits a phone, and no name reorders the text around it.
- Partners' spare days are put in the right order, and a day can only be ranked while it could take the fruit.
- Each mail goes to the right grower with the right day, and is kept through outages and crashes until that day begins or is given back.
- Signing in, roles and invitations work, and only a manager sees addresses there. The right spellings count as the same name.
- No call saves a copy of a ranking where others can see it.
- Data that earlier versions saved still opens, and its draws still say what they did.

## Known limits

**Of the draw**
- A partner can find out which days you chose, by ranking every day. If you chose one, that's your whole ranking, and they still know it if they leave.
- Nothing checks that the fruit is real, so a grower could save up olives with entries that are likely to wait.
- Canceling a week throws its entries away with no trace, and nobody is told.
- A week's plan can't be changed once it's drawn, even if the press breaks down.
- Whoever runs the server has to be trusted not to tamper with its random numbers or its records, or to restore an old backup.

**Of names and searches**
- A name that only looks like another is accepted, such as one with a zero for an O, a letter from another alphabet, or an added accent or invisible character. So check with a would-be partner before you agree.
- Loading the sample doesn't compare its names with real accounts.
- Searching for "waiting" or "disabled" in People, or "3rd" in Order of the draw, doesn't find the rows that show it.

**Of mail**
- The manager isn't told when a mail isn't getting through.
- A SITE_URL with a query counts as set up, but its mails have no working link.
- A mail can arrive twice, if the server stops or the relay hangs just as it's taken. Both copies have the same id, so many mailboxes show one.
- A mail program that doesn't know Unicode's marks for direction may misplace a name that runs from right to left.

**Of the proofs**
- They cover the changes that this version makes. Draws that were saved earlier are taken to be sound, and aren't checked again.
- Loading the sample is excused from the rules about names, entering, rankings, dates, who is in a draw and olives. The server checks instead that all of its growers are made up, and they say yes to any partner.
- The proofs about rankings take one call at a time, and don't cover a panic or how long a reply takes. For the calls about accounts, people and the mail warning, the compiler only checks that they can't read another's ranking. One could still test an exact guess.
- They assume that Stet's own libraries work, such as the one that saves the data. Stet's pages are experimental, and `stet doc KNOWN.pages` lists their known bugs.

## Putting it online
For a hosting service, run `stet release --verify --target x86_64-linux-gnu` and then `stet deploy docker`, which adds a Dockerfile and out/backup. Ship everything in out/, and give it these settings. `stet doc DEPLOY BACKUPS` has the rest.
- HOST=0.0.0.0 serves other machines, and PORT is 8080 by default. HOSTS lists the names that people call it by, separated by commas, such as notes.example.com or a router's nas.lan or nas.fritz.box. The server refuses any other, apart from an address or a local name such as localhost.
- STET_BEHIND_PROXY=https says that a proxy in front of it handles TLS. With no proxy, as on a local network, set it to `none`. Passwords and cookies then travel unencrypted.
- DATA is the folder that it saves in, which has to be on a disk that lasts. After the first start, set DATA_THERE=1, so that it won't start empty if that disk is missing. Back it up with `out/backup --from FOLDER --to NEW_FOLDER`, and never with cp.
- ADMIN_EMAIL and ADMIN_PASSWORD add a manager. Use an address that's yours, since its mail can reset the password. If no manager can sign in, a new address adds another.
- TZ is the mill's time zone, such as Europe/Rome, which decides when a day has begun.
- SMTP is the mail relay's HOST:PORT, and SMTP_LOGIN is user:password@HOST if it needs a login. MAIL_FROM is the sender's address, and SITE_URL is where a mail's links lead. Without them, nobody can join, and the manager's screen says that she has to tell people of a hand-out herself.
