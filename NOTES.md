# Notes

## Open questions
Each says what the app does today.

- **May partners see each other's order after the draw?** Yes, as every grower can, in the replay. The brief only hides rankings until then, so "never their order" is taken to be about the time before it.
- **Should a manager be able to free a name?** She can't, except by withdrawing an invitation. So a stranger who joins as "Upper Grove" keeps that name even once disabled, and its real owner has to add something to it. The alternative is to let her rename an account.

## Rules that must always hold

Who may see and do what:
- A **visitor** can only sign in or join.
- A **newcomer** has joined, and sees nothing of the mill until the manager lets them in.
- A **grower** enters, changes and withdraws their own harvest, and agrees to or leaves a partnership. They see who has entered, with their kilos and olives, and every finished draw.
- A **manager** is a grower who also plans a week, cancels it or draws it, and lets people in. Only a manager sees email addresses.
- Nobody joins, is invited or is renamed under a name that another account has, ignoring capitals and spaces.

The draw:
- No day is given more fruit than the mill can press.
- Partners are placed together or wait together.
- Nobody is placed twice. Everyone who entered and didn't withdraw is on the draw's record exactly once, even if a manager removed their harvest.
- Nobody is given a day that they didn't rank.
- Nobody is told to pick on a day that had begun by the draw.
- Each entry takes the best of its days that still has room for all of its fruit, and only waits if none has.
- A week is drawn once. Nobody, even the manager, can rerun, change or remove a draw.
- An entry has one olive, and one more for each draw in a row in which it missed its *best possible day*. That's the day that it would have taken had its olive come out first. Getting it takes its growers back to one olive, and with no possible day their olives don't change. Partners have their average.
- An olive is only earned by missing a day that the jar could have given. Only a draw changes anyone's olives, and only for those in its jar.
- An entry is left out of the jar just when it's short of a batch.

Before the draw:
- Nobody, even the manager, can learn the order of another grower's days. Only their partners can learn which days those are, and only while they're partners.
- Nobody enters or changes a harvest for someone else.
- Nobody gets a partner without agreeing to it, and only harvests that are too small for a batch have partners.

## Other rules
- A week runs from Monday to Sunday, and one is open for entries at a time. It can be opened up to eight weeks ahead.
- A day is on offer until its picking day begins, in the server's time zone. A plan needs at least one such day, and a grower can only rank one that could hold all of their fruit.
- The manager's screen gives the last date on which a draw can give out every pressing day. After that, the confirmation names the days that are lost. If another is lost before she confirms, nothing is drawn until she has been asked again.
- The manager can change the open week's plan, but not its smallest batch once someone has entered. Canceling it throws its entries away, and changes nobody's olives.
- Two parties become one when every grower in both has said yes. Anyone can say no, or leave later. A request lapses when one of its growers leaves, withdraws, joins other partners or gets enough for a batch. Until then they all see it and can say no, even while they have too much fruit to say yes.
- Up to ten growers share a batch, with no more than the week's largest day can hold. If the plan shrinks under them they stay partners, and each can bring less but not more. Partnerships last for one draw.
- Partners enter as one, so they see the days that they have in common, from Monday to Sunday. One who ranks every day can find out all of another's days, and if there's only one, that's the whole ranking. The page says so where a grower asks or agrees.
- Each partner ranks for themselves. Their entry has the days that all of them ranked, ordered by the sum of their places, with a tie going to the earlier day.
- Partners' average isn't rounded. With one olive and two they have an olive and a half, and exactly those odds.
- A small harvest that finds no partners stays out of the jar, which isn't a miss.
- Sitting out a draw doesn't end a run of misses. A grower keeps their extra olives, even into another season.
- A day that's no longer on offer at the draw, or that the manager has since shut, has no room. Like a day that's too small for an entry, it was never possible, but it keeps its number among the entry's choices. The result and the replay say why each better choice was never possible.
- Older draws counted a miss against the first choice, whatever it was. Their results and replays still say so, and the olives that they gave stand.
- Partners with no day in common wait, and their olives don't change, since they had no day to miss.
- A week with an empty jar, or with no pressing day left, can't be drawn. Nor can the manager draw while her screen has a change to the plan that she hasn't saved or discarded. A drawn week can't be opened again, even if it has room left.
- After the draw, every grower can see the ranking of every entry in it.
- Growers pick on the day before they press. A day's hours are shared out by weight, in the order of the draw, and arrival times are rounded down to a quarter of an hour.
- Accounts that already share a name keep it, and can change its capitals and spaces. One that leaves it can't take it back.
- A name is held by a newcomer, a disabled account, an invitation until it's withdrawn, and a sample grower. Someone who is joining only learns that it's taken once they've given their mailed code.
- A manager whom ADMIN_EMAIL adds is named "Mill manager", with a number after it if that's taken.
- A manager can load sample growers while the mill has no weeks. They have no accounts, and say yes to any partner.
- Disabling an account removes its harvest. Once enabled, the grower is told so on their first screen, and may enter again, which clears the removal.
- A removal that still stands at the draw goes on its record, with the grower's name, the kilos and who removed it, but not the ranking. Both names are those at the time of the draw. The grower's result says so, and their olives don't change. Canceling the week forgets its removals.
