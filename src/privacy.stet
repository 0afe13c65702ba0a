// Proves that a ranking makes no difference to what anyone else is told before the draw. Each proof
// makes one call in two mills, which differ only in one grower's ranking. Nothing runs this code.
import calls { Edit, Seen }
import time { Date }
import server/backend { Now, ServerZone, Staff, Tx, User }
import server/private_rows { Private }
import ../share/entrant { Party }
import ../share/entry { Ranking }
import ../share/slot { Slot }
import ../share/week { Monday, Plan, Week, Weekday }
import ./access
import ./account
import ./draws
import ./entries
import ./harvests
import ./harvests { Estimate }
import ./names { UserName }
import ./partners
import ./sample
import ./state { State }
import ./timetables
import ./waiting_list
import ./waiting_list { SpareDays }
import ./weeks

// Two rankings that a grower might have entered.
pub data Secret { owner: Text, one: Ranking, other: Ranking }

fn two_mills(db: State, secret: Secret) -> (State, State) {
  var one = copy db, other = copy db
  one.rankings.put(secret.owner, Private(secret.owner, secret.one))
  other.rankings.put(secret.owner, Private(secret.owner, secret.other))
  (one, other)
}

// A refusal could give a ranking away too, so it's compared like a reply.
type Answer<T, E> = replied(T) | refused(E)

fn answer_to<T, E>(call: fn() -> T fails E) -> Answer<T, E> {
  :replied(call() catch refusal { return :refused(refusal) })
}

fn answers_alike<T, E>(
  db: State,
  secret: Secret,
  query: fn(State) -> T fails E,
) -> ProofOnly<Bool> {
  (one, other) = two_mills(db, secret)
  (first, second) = (answer_to(() => query(one)), answer_to(() => query(other)))
  proof_only(identical(first, second))
}

// ## Queries

// Add each new query that takes the State here. `partners.mine` has its own proof, below.
pub type Query =
  | me
  | own_harvest
  | own_removal
  | entries
  | own_misses
  | open_week
  | calendar
  | may_load_sample
  | draw(Date)
  | all_draws
  | current_draws
  | timetable(Date)
  | prospects

pub fn queries_hide_rankings(
  db: State,
  secret: Secret,
  user: User,
  staff: Staff,
  now: Now,
  zone: ServerZone,
  query: Query,
) -> ProofOnly<Bool> fails nothing {
  claim result

  if user.id == secret.owner { return proof_only(true) }
  match query {
    :me => answers_alike(db, secret, mill => account.me(user, mill))
    :own_harvest => answers_alike(db, secret, mill => harvests.mine(user, mill))
    :own_removal => answers_alike(db, secret, mill => harvests.removed_kilos(user, mill))
    :entries => answers_alike(db, secret, mill => entries.list(user, mill))
    :own_misses => answers_alike(db, secret, mill => entries.my_misses(user, mill))
    :open_week => answers_alike(db, secret, mill => weeks.current(user, mill, now, zone))
    :calendar => answers_alike(db, secret, mill => weeks.calendar(staff, mill, now, zone))
    :may_load_sample => answers_alike(db, secret, mill => sample.may_load(staff, mill))
    :draw(monday) => answers_alike(db, secret, mill => draws.one(user, mill, monday))
    :all_draws => answers_alike(db, secret, mill => draws.list(user, mill, now, zone))
    :current_draws => answers_alike(db, secret, mill => draws.current(user, mill, now, zone))
    :prospects => answers_alike(db, secret, mill => waiting_list.prospects(staff, mill, now, zone))
    :timetable(monday) =>
      answers_alike(db, secret, mill => timetables.one(user, mill, now, zone, monday))
  }
}

// A partner can tell which days were ranked, but not their order. Anyone else can tell nothing,
// including someone who has asked to be a partner, or has left.
pub fn partners_only_learn_the_days(db: State, secret: Secret, user: User) -> ProofOnly<Bool>
    fails nothing {
  claim result

  spec is_hidden = not db.are_partners(user.id, secret.owner)
    or every day: Weekday { secret.one.has(day) == secret.other.has(day) }
  (one, other) = two_mills(db, secret)
  first = answer_to(() => partners.mine(user, one))
  second = answer_to(() => partners.mine(user, other))
  prove if is_hidden {
    every day: Weekday {
      access.suits_batch(one, user.id, day) == access.suits_batch(other, user.id, day)
    }
  }

  prove if is_hidden and first is :replied(some(a)) and second is :replied(some(b)) {
    a.shared_days == b.shared_days
  }

  proof_only(if is_hidden { identical(first, second) })
}

// ## Mutations

// Add each new mutation here, unless it's only about accounts. The draw has its own proof, below.
pub type Mutation =
  | save_harvest(Monday, Edit<Estimate?>)
  | withdraw(Monday, Seen<Estimate>)
  | agree(Monday, Seen<Party>)
  | decline(Monday, Text)
  | leave(Monday)
  | rename(Edit<UserName>)
  | open_week(Week)
  | change_plan(Monday, Edit<Plan>)
  | cancel(Seen<Week>)
  | hand_out(Date)
  | give_back(Date, Seen<Slot>)
  | keep_day(Date)
  | rank_spare_days(Date, Edit<SpareDays?>)

// This compares replies and refusals. That no mutation copies a ranking to another table is only
// tested, in privacy.tests.
pub fn mutations_hide_rankings(
  db: State,
  secret: Secret,
  user: User,
  staff: Staff,
  edit tx: Tx,
  now: Now,
  zone: ServerZone,
  mutation: Mutation,
) -> ProofOnly<Bool> fails nothing {
  claim result

  if user.id == secret.owner { return proof_only(true) }
  match mutation {
    :save_harvest(monday, change) => ends_alike(
      db,
      secret,
      (edit mill) => harvests.save(user, edit mill, edit tx, now, zone, monday, change),
    )
    :withdraw(monday, seen) =>
      ends_alike(db, secret, (edit mill) => harvests.withdraw(user, edit mill, monday, seen))
    :agree(monday, seen) =>
      ends_alike(db, secret, (edit mill) => partners.agree(user, edit mill, edit tx, monday, seen))
    :decline(monday, id) =>
      ends_alike(db, secret, (edit mill) => partners.decline(user, edit mill, monday, id))
    :leave(monday) =>
      ends_alike(db, secret, (edit mill) => partners.leave(user, edit mill, edit tx, monday))
    :rename(change) =>
      ends_alike(db, secret, (edit mill) => account.rename(user, edit mill, change))
    :open_week(week) =>
      ends_alike(db, secret, (edit mill) => weeks.open(staff, edit mill, now, zone, week))
    :change_plan(monday, change) => ends_alike(
      db,
      secret,
      (edit mill) => weeks.change_plan(staff, edit mill, now, zone, monday, change),
    )
    :cancel(seen) => ends_alike(db, secret, (edit mill) => weeks.cancel(staff, edit mill, seen))
    :hand_out(monday) => ends_alike(
      db,
      secret,
      (edit mill) => waiting_list.hand_out(staff, edit mill, edit tx, now, zone, monday),
    )
    :give_back(monday, seen) => ends_alike(
      db,
      secret,
      (edit mill) => waiting_list.give_back(user, edit mill, now, zone, monday, seen),
    )
    :keep_day(monday) =>
      ends_alike(db, secret, (edit mill) => waiting_list.keep_day(user, edit mill, monday))
    :rank_spare_days(monday, change) => ends_alike(
      db,
      secret,
      (edit mill) => waiting_list.rank(user, edit mill, now, zone, monday, change),
    )
  }
}

// allow(lost-edit): Both mills are thrown away.
fn ends_alike<T, E>(
  db: State,
  secret: Secret,
  mutation: fn(edit State) -> T fails E,
) -> ProofOnly<Bool> {
  var (one, other) = two_mills(db, secret)
  (first, second) = (answer_to(() => mutation(edit one)), answer_to(() => mutation(edit other)))
  proof_only(identical(first, second))
}

// These are all the ways that a draw is refused. One that goes ahead makes every ranking public.
pub fn refused_draws_hide_rankings(
  db: State,
  secret: Secret,
  seen: Seen<Week>,
  known_lost: [Weekday],
  today: Date,
) -> ProofOnly<Bool> fails nothing {
  claim result

  answers_alike(db, secret, mill => draws.week_to_draw(mill, seen, known_lost, today))
}
