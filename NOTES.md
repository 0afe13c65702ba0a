# Notes

## Open questions
None.

## Rules that must always hold

Who may see and do what:
- A **visitor** can only sign in or join.
- A **newcomer** has joined, and sees nothing of the mill until the manager lets them in.
- A **grower** enters, changes and withdraws their own harvest, and agrees to or leaves a partnership. They see who has entered, with their kilos and olives, and every finished draw, with its timetable, waiting list and history. They rank their own spare days, and give back their own day.
- A **manager** is a grower who also plans a week, cancels it or draws it, hands out its free room, and lets people in. Only a manager sees email addresses.
- No invitation works once its sender has stopped being an enabled manager.
- Nobody joins, is invited or is renamed under a name that another account has, ignoring capitals and spaces. For that, i, I, ı and İ are one letter.
- No name changes how any other text reads, on a screen or in a mail.

The draw:
- No day is given more fruit than the mill can press.
- Partners are placed together or wait together.
- Nobody is placed twice. Everyone who entered and didn't withdraw is on the draw's record exactly once, even if a manager removed their harvest.
- Nobody is given a day that they didn't rank.
- Nobody is told to pick on a day that had begun by the draw.
- Each entry takes the best of its days that still has room for all of its fruit, and only waits if none has.
- A week is drawn once. Nobody, even the manager, can rerun, change or remove a draw.
- An entry has one olive, and one more for each draw in a row in which it missed its *best possible day*. That's the day that it would have taken had its olive come out first. Getting it takes its growers back to one olive, and with no possible day their olives don't change. Partners have their average.
- An olive is only earned by missing a day that the jar could have given. Only a draw changes anyone's olives, and only for those in its jar.
- An entry is left out of the jar just when it's short of a batch.

After the draw:
- A hand-out follows the waiting list, and never passes over an entry that it could place. Only a manager makes one, and room goes out in no other way.
- An entry's day and arrival time only change when all of its growers give them back.
- The timetable always keeps the draw's promises: no day is overfilled, partners stay together, nobody is placed twice, and nobody is given a day that they didn't ask for or whose picking day had begun.
- Nobody, even a manager, ranks spare days or gives back a day for someone else. Sample growers go along with their real partners.
- Every giving back and hand-out is in the week's history, which is only ever added to.
- None of this changes the draw's record, its replay or anyone's olives. Kilos and partners are fixed at the draw.
- Nobody is mailed a day or a time that a hand-out didn't give them.
- Trouble with mail never delays or changes a hand-out.

Before the draw:
- Nobody, even the manager, can learn the order of another grower's days. Only their partners can learn which days those are, and only while they're partners.
- Nobody enters or changes a harvest for someone else.
- Nobody gets a partner without agreeing to it, and only harvests that are too small for a batch have partners.

## Other rules
- A week runs from Monday to Sunday, and one is open for entries at a time. It can be opened up to eight weeks ahead.
- A day is on offer until its picking day begins, in the server's time zone. A plan needs at least one such day, and a grower can only rank one that could hold all of their fruit.
- The manager's screen gives the last date on which a draw can give out every pressing day. After that, the confirmation names the days that are lost. If another is lost before she confirms, nothing is drawn until she has been asked again.
- The manager can change the open week's plan, but not its smallest batch once someone has entered. Canceling it throws its entries away, and changes nobody's olives.
- Two parties become one when every grower in both has said yes. Anyone can say no, or leave later. A request lapses when one of its growers leaves, withdraws, joins other partners or gets enough for a batch. Until then they all see it and can say no, even while they have too much fruit to say yes.
- Up to ten growers share a batch, with no more than the week's largest day can hold. If the plan shrinks under them they stay partners, and each can bring less but not more. Partnerships last for one draw.
- Partners enter as one, so they see the days that they have in common, from Monday to Sunday. One who ranks every day can find out all of another's days, and if there's only one, that's the whole ranking. The page says so where a grower asks or agrees.
- Their card lists the shared days that a draw could give them today, and says why each of the others is out: it's shut, its picking day has begun, or it's too small for their batch, whichever comes first in that list. If none is left, it warns that they can't be placed and should add a day.
- Each partner ranks for themselves. Their entry has the days that all of them ranked, ordered by the sum of their places, with a tie going to the earlier day.
- Partners' average isn't rounded. With one olive and two they have an olive and a half, and exactly those odds.
- A small harvest that finds no partners stays out of the jar, which isn't a miss.
- Sitting out a draw doesn't end a run of misses. A grower keeps their extra olives, even into another season.
- A day that's no longer on offer at the draw, or that the manager has since shut, has no room. Like a day that's too small for an entry, it was never possible, but it keeps its number among the entry's choices. The result and the replay say why each better choice was never possible.
- Older draws counted a miss against the first choice, whatever it was. Their results and replays still say so, and the olives that they gave stand.
- Partners with no day in common wait, and their olives don't change, since they had no day to miss.
- A week with an empty jar, or with no pressing day left, can't be drawn. Nor can the manager draw while her screen has a change to the plan that she hasn't saved or discarded. A drawn week can't be opened again, even if it has room left.
- After the draw, every grower can see the ranking of every entry in it, including each partner's own order.
- Growers pick on the day before they press. A day's hours are shared out by weight, in the order of the draw, and arrival times are rounded down to a quarter of an hour.
- Accounts that already share a name keep it, including those that only differ in an i's dot, and can change its capitals and spaces. One that leaves it can't take it back.
- A name is saved as it was typed, and is shown in the direction of its first letter, in older draws too. Its own marks for overriding or isolating a direction, such as U+202E, are left out, and a line break is shown as a space.
- A name is held by a newcomer, a disabled account, an invitation until it's withdrawn, and a sample grower. A manager can only free one by withdrawing an invitation. Someone who is joining only learns that it's taken once they've given their mailed code.
- "Make manager" and "Make grower" ask first, by name, and the first says what a manager can do. A yes gives the role that was asked about, even if someone else has changed it meanwhile. "Let in" takes one click.
- An invitation belongs to whoever sent it last. Disabling a manager, or making them a grower, withdraws all of theirs that haven't been accepted, whatever the role and even if they've expired. The confirmation says how many, and any that they send while it's open go too. Enabling or promoting them again brings none back.
- An invitation from before senders were noted goes when any manager is next disabled or demoted. Until then it works, even if its sender had been put out already.
- A manager whom ADMIN_EMAIL adds is named "Mill manager", with a number after it if that's taken.
- A manager can load sample growers while the mill has no weeks. They have no accounts, and say yes to any partner.
- Disabling an account removes its harvest from the open week, and changes nothing in a drawn one. Once enabled, the grower is told so on their first screen, and may enter again, which clears the removal.
- A removal that still stands at the draw goes on its record, with the grower's name, the kilos and who removed it, but not the ranking. Both names are those at the time of the draw. The grower's result says so, and their olives don't change. Canceling the week forgets its removals.

The waiting list:
- Every drawn week has one, however old the draw. It starts with the entries that were in the jar and got no day, in the order that their olives came out.
- A grower on it may rank, change or clear their spare days, which start empty. Each has to be on offer and big enough for the whole entry, though it may be full. One that stops being on offer is skipped, and has to be taken off at their next change. An entry that has a day can't rank any.
- While they rank, each day that they can add gives the kilos of its largest free stretch, or says that it's full.
- Partners' spare days combine as in the draw, so they have none until each has ranked. Their card only gives those that are still on offer, and warns if that's none. Sample growers don't count in that, and an entry of only sample growers never ranks or gives back.
- Every grower sees the list, with each entry's kilos and combined spare days. Once no day that's on offer could hold an entry, its growers are told that they wait for another week.
- A grower may give back their day, after confirming, until that pressing day begins in the server's time zone. Partners keep theirs until all have said so. Until then only they see who has, and each can change their mind. The entry joins the end of the list, with no spare days.
- Nobody answers for a disabled partner. The spare days and the yes that they had given still count, and without those their partners wait until the account is enabled.
- A manager may hand out any number of times, even while another week is open. Her screen says how many entries that would place, for each week that has a day on offer. It goes by the list as it is when she presses, tells her how many it placed, and is refused if that's none.
- A hand-out goes down the list once. Each entry takes the best of its spare days that's still on offer and has a free stretch for all its fruit, and leaves the list. The others keep their places and spare days. A day in another drawn week makes no difference, since it may be for other fruit.
- Each placed entry holds a stretch of its day, by weight and before any rounding. Free stretches that touch are one. A batch is never split, and nobody is moved. A late entry takes the start of the earliest stretch that holds it.
- The first screen, the list of draws and the timetable show the week as it stands now. A free stretch's times are rounded down like arrivals, except for closing time.
- A late entry's growers are told that their day is from the waiting list. Until it has passed, each of them who has entered the open week is reminded to withdraw if it's the same fruit.
- The history names growers as the draw does, and a manager as she was named at the hand-out. Partners give back as one, at the time of their last yes.

Mail about a late day:
- A hand-out mails the growers of each entry that it places, straight away. Draws, givings back and hand-outs that an earlier version made send nothing.
- The subject has the pressing day and its date. The text says that the day is from the waiting list, and gives the picking day, the arrival time, the whole entry's kilos and a link to the first screen. Dates and times are as the page writes them in American English, since the server doesn't know a reader's browser.
- Partners see each other's names, and never their addresses. Each gets their own copy, with the same subject and text, which names those that it goes to as the draw does. It can't say whether their mailboxes took it.
- Sample growers aren't mailed, and nor is anyone whose account is disabled at the hand-out. Enabling or disabling an account afterwards changes nothing.
- A mail that can't go out, or that a mailbox refuses, is tried again about every ten minutes, also after a restart. That ends when the day is given back, or begins in the server's time zone. If the entry is then placed again, only that hand-out's mail goes. One mailbox that refuses holds up no other, not even a partner's.
- If mail isn't set up, or is only printed to the log, the manager's screen says beside each waiting list that she has to tell people herself. Mail that couldn't go for want of settings goes once they're there, if its day still stands and hasn't begun.
