# Notes

## Rules that must always hold

Who may see and do what:
- A **visitor** can only sign in or join. A **newcomer** has joined, and sees nothing of the mill until a manager lets them in.
- A **grower** sees who has entered, with their kilos and olives, and all of every finished draw: its rankings, including each partner's own, and its timetable, waiting list and history.
- A **manager** is a grower who also plans, cancels and draws a week, hands out its free room, and lets people in. Only a manager sees email addresses.
- Nobody, even a manager, enters or changes a harvest, agrees to a partner, ranks spare days or gives back a day for someone else. Sample growers have no accounts, and go along with their real partners.
- Before the draw, nobody can learn the order of another grower's days. Only their partners can learn which days those are, and only while they're partners. The page says so where a grower asks or agrees.
- An invitation belongs to whoever sent it last, and lasts only while they're an enabled manager. Disabling or demoting them withdraws all of theirs that haven't been accepted, even expired ones, for good, and the confirmation says how many. One from before senders were noted goes when any manager is next disabled or demoted.
- Nobody joins, is invited or is renamed under a name that's held by another account, even a newcomer's or a disabled one, or by an invitation or a sample grower. Capitals and spaces make no difference, and i, I, ı and İ are one letter. Accounts that already share a name keep it, and can change its capitals and spaces, but one that leaves it can't take it back.
- No name changes how any other text reads, on a screen or in a mail. It's saved as it was typed, and shown in the direction of its first letter, without its own marks for overriding or isolating a direction, and with a space for a line break. A mail also closes up its spaces and control characters.

In the draw and ever after:
- No day is given more fruit than the mill can press, and nobody is placed twice.
- Partners are placed together or wait together. Nobody gets one without agreeing, and only harvests that are too small for a batch have any.
- Nobody is given a day that they didn't rank, or whose picking day had begun.

The draw:
- A week is drawn once. Nobody can rerun, change or remove a draw, and nothing that follows changes its record or its replay.
- Everyone who entered and didn't withdraw is on its record exactly once, even if a manager removed their harvest.
- An entry is left out of the jar just when it's short of a batch.
- Each entry takes the best of its days that still has room for all of its fruit, and only waits if none has.
- A grower has one olive, and one more for each draw in a row in which their entry missed its *best possible day*. That's the day that it would have taken had its olive come out first. Getting it takes its growers back to one olive, and with no possible day their olives don't change. Partners have their exact average.
- Only a draw changes anyone's olives, and only for those in its jar.

After the draw:
- Kilos and partners are fixed. An entry's day and arrival time only change when all of its growers give them back.
- A hand-out follows the waiting list, and never passes over an entry that it could place. Room goes out in no other way.
- Every giving back and hand-out is in the week's history, which is only ever added to.
- Nobody is mailed a day or a time that a hand-out didn't give them, and trouble with mail never delays or changes a hand-out.

## Other rules

Weeks:
- A week runs from Monday to Sunday, and one is open for entries at a time. It can be opened up to eight weeks ahead, and never again once it's drawn.
- Growers pick on the day before they press, and a day is on offer until its picking day begins. A plan needs at least one such day. A grower can only rank one that could hold all of their fruit.
- The manager can change the open week's plan, but not its smallest batch once someone has entered.
- Her screen gives the last date on which a draw can give out every pressing day. After that, the confirmation names the days that are lost. If another is lost before she confirms, nothing is drawn until she has been asked again.
- A week with an empty jar, or with no pressing day left, can't be drawn. Nor can she draw while her screen has a change to the plan that she hasn't saved or discarded.
- She can load the sample only while the mill has no weeks.

Partners:
- Two parties become one when every grower in both has said yes. Anyone can say no, or leave later. A request lapses when one of its growers leaves, withdraws, joins other partners or gets enough for a batch. Until then they all see it and can say no, even while they have too much fruit to say yes.
- Partners can't have more than the week's largest day can hold. If the plan shrinks under them they stay partners, and each can bring less but not more. Partnerships last for one draw.
- Each partner ranks for themselves. Their entry has the days that all of them ranked, ordered by the sum of their places, with a tie going to the earlier day. With no day in common, they wait.
- Their card lists the shared days that a draw could give them today, from Monday to Sunday. It says why each of the others is out: it's shut, its picking day has begun, or it's too small for their batch, whichever comes first in that list. If none is left, it warns that they can't be placed and should add a day.

Results:
- A day that's shut, no longer on offer or too small for an entry was never possible, but keeps its number among the entry's choices. The result and the replay say why each better choice was never possible.
- Sitting out a draw doesn't end a run of misses. A grower keeps their extra olives, even into another season.
- Older draws counted a miss against the first choice, whatever it was, and their results and replays say so.
- A day's hours are shared out by weight, in the order of the draw, and each entry holds a stretch of them. Times are rounded down to a quarter of an hour when they're shown, except for closing time.

The waiting list:
- It starts with the entries that were in the jar and got no day, in the order that their olives came out. Every grower sees it, with each entry's kilos and spare days. Once no day that's on offer could hold an entry, its growers are told that they wait for another week.
- A grower on it may rank, change or clear their spare days, which start empty. Each has to be on offer and big enough for the whole entry, though it may be full. While they rank, each gives the kilos of its largest free stretch, or says that it's full. One that stops being on offer is skipped, and has to be taken off at their next change.
- Partners' spare days combine as in the draw, so they have none until each real grower has ranked. Their card only gives those that are still on offer, and warns if that's none. An entry of only sample growers never ranks or gives back.
- A grower may give back their day, after confirming, until that pressing day begins. Until all of their partners have said so too, only they see who has, and each can change their mind. The entry then joins the end of the list, with no spare days.
- A manager may hand out any number of times, even while another week is open. Her screen says how many entries that would place, for each week that has a day on offer. It goes by the list as it is when she presses, tells her how many it placed, and is refused if that's none.
- A hand-out goes down the list once. Each entry takes the best of its spare days that has a free stretch for all its fruit, at the start of the earliest such stretch. Free stretches that touch are one, and a batch is never split. The others keep their places and spare days. A day in another drawn week makes no difference, since it may be for other fruit.
- The first screen, the list of draws and the timetable show the week as it stands now, and say when a day is from the waiting list. Until such a day has passed, each of its growers who has entered the open week is reminded to withdraw if it's the same fruit.
- In the history, partners give back as one, at the time of their last yes.

Mail about a day from the waiting list:
- A hand-out mails the growers that it places straight away, apart from sample growers and those who are disabled at that moment. Draws and givings back mail nobody.
- The subject has the pressing day and its date. The text says that the day is from the waiting list, and gives the picking day, the arrival time, the whole entry's kilos and a link to the first screen. Dates and times are in American English.
- Each partner gets their own copy, with the same subject and text, which names those that it goes to.
- A mail that can't go out, or that a mailbox refuses, is tried again about every ten minutes, until the day is given back or begins. If the entry is then placed again, only that hand-out's mail goes. One mailbox that refuses holds up no other.
- If mail isn't set up, or is only printed to the log, the manager's screen says beside each waiting list that she has to tell people herself. Mail that couldn't go for want of settings goes once they're there, if it's still due.

People:
- Someone who is joining only learns that a name is taken once they've given their mailed code. A manager whom ADMIN_EMAIL adds is "Mill manager", with a number after it if that's taken.
- A drawn week, with its history and its mail, names growers as they were named at the draw. It names a manager as she was when she drew or handed out.
- Managers can demote or disable each other, but not themselves. "Make manager" and "Make grower" ask first, by name, and the first says what a manager can do. A yes gives the role that was asked about, even if someone else has changed it meanwhile.
- Disabling an account removes its harvest from the open week. Once enabled, the grower is told so on their first screen, and may enter again, which clears the removal, as canceling the week does. Otherwise the draw's record and the grower's result have their name, the kilos and who removed it, but not the ranking.
- In a drawn week, a disabled grower keeps their day or their place. The spare days and the yes that they had given still count, and without those their partners wait until the account is enabled.
