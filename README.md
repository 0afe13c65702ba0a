# Olive Mill Draw

A cooperative's weekly lottery for pressing times. Growers estimate their kilos and rank their days, and small harvests agree to share a batch. When the manager closes entries, olives come out of a painted jar one by one, and each entry takes its best remaining day. Whoever misses their first choice gets an extra olive next time. Everyone then sees when to pick, and can replay the draw to see why.

NOTES.md has the rules, and the questions that the brief left open.

## Trying it

    ADMIN_EMAIL=you@example.com ADMIN_PASSWORD=a-long-password stet run --watch

Open http://127.0.0.1:8081 and sign in with those, as the manager. Under **Run the mill**, open a week, or press **Try it with sample growers**. Draws can never be removed, so keep the sample out of a real mill's data.

Anyone else joins with a code that's mailed to them, which `stet run` prints, and then waits to be let in under **People**. Managers can invite people too, and can demote or disable each other.

`stet test` runs the tests, and `stet prove` the proofs. The tests and `stet run --watch` need Node 22.15 or later.

## How sure the rules are

**Proved for every mutation,** including any that's added later:
- A saved draw is never changed, rerun or removed.
- Only a manager plans a week or draws one.
- No day in a draw has more fruit than that draw's plan allows.
- Nobody in a draw has a day that isn't in their ranking there.

**Proved for the functions that make a draw.** That they're given the right entries, and that their answers are what's saved and shown, is only tested.
- Every entry in the jar comes out exactly once. It takes the first of its choices that has room for all its fruit, and waits only if none has.
- Partners' choices are just the days that all of them ranked. The order of those is only tested.
- An entry's olives are the exact average of its growers' olives. A first choice ends a run of misses, and missing it adds one.

**Checked on every change,** which is refused if it breaks one, and tested:
- A draw has the open week's plan and exactly what was entered. Nobody is in it twice, and partners are in it as one entry with one day.
- Nobody enters or agrees for someone else, apart from the sample's growers, and only small harvests have partners.
- Only a draw changes anyone's olives.

**Only tested:**
- The odds, by counting thousands of draws.
- That rankings stay hidden. The compiler checks that only three functions in src/access.stet can read one before the draw. A test compares the replies that another grower and the manager get for two different rankings.
- Dates, arrival times, accounts, and all that the page shows.

The draw's random numbers come from the server, and the replay shows its record. Whoever runs the server has to be trusted not to tamper with either, or to restore an old backup.

## Finding your way
- share/ has the lottery's own logic, which both sides use. Start with placing.stet and olives.stet.
- src/ is the server. state.stet has the data and its rules, access.stet says who may see what, and draws.stet makes the draw.
- site/ is the page, which starts in site/src/app.stet.

The page uses Stet's look, data tables, sortable list, tabs, dialogs, toasts, tooltips and icons. It leaves out the combobox, since choosing a partner means comparing a few harvests' kilos and olives side by side, and menus, since no row has more than two buttons. The timetable's days are short lists on cards, laid out for printing, and not a data table.

## Putting it online
Stet's pages are experimental, and `stet doc KNOWN.pages` lists their known bugs.

For a hosting service, run `stet release --verify --target x86_64-linux-gnu` and then `stet deploy docker`, which adds a Dockerfile and out/backup. Ship everything in out/, and give it these settings. `stet doc DEPLOY BACKUPS` has the rest.
- HOST=0.0.0.0 serves other machines, and PORT is 8080 by default. HOSTS lists the names that people call it by, separated by commas, such as notes.example.com or a router's nas.lan or nas.fritz.box. The server refuses any other, apart from an address or a local name such as localhost.
- STET_BEHIND_PROXY=https says that a proxy in front of it handles TLS. With no proxy, as on a local network, set it to `none`. Passwords and cookies then travel unencrypted.
- DATA is the folder that it saves in, which has to be on a disk that lasts. After the first start, set DATA_THERE=1, so that it won't start empty if that disk is missing. Back it up with `out/backup --from FOLDER --to NEW_FOLDER`, and never with cp.
- ADMIN_EMAIL and ADMIN_PASSWORD add a manager. Use an address that's yours, since its mail can reset the password. If no manager can sign in, a new address adds another.
- TZ is the mill's time zone, such as Europe/Rome, which decides when a day has begun.
- SMTP is the mail relay's HOST:PORT, and SMTP_LOGIN is user:password@HOST if it needs a login. MAIL_FROM is the sender's address, and SITE_URL is where a mail's links lead.
