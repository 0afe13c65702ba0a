// Plays generated weeks after the draw, on the server and on a plain model of NOTES.md, which
// shares no code with it. The model notes who holds each kilo of each day.
import calls { Edit, Seen }
import time { TimeOfDay }
import server/scenarios { TestClient, checkpoint, kill, set_peer, start, wait }
import ../share/entry { Entry, Ranking }
import ../share/slot { Slot }
import ../share/week { Weekday, at_hour, march }
import ./draws
import ./helpers/accounts { disabled_and_enabled }
import ./helpers/cast { after_the_draw }
import ./helpers/drawn_week { give_back, hand_out, slot_of, waiting_place_of }
import ./helpers/entering { day_of, olives_of }
import ./helpers/mailboxes { mails }
import ./helpers/refusals { is_accepted }
import ./timetables
import ./waiting_list { SpareDays }

with scenarios

table Who | party: Str | kilos: Int {
  ann     | "ann"      | 400
  bo      | "bo"       | 300
  cy      | "cy"       | 600
  di      | "di"       | 480
  ed      | "ed flo"   | 400
  flo     | "ed flo"   | 400
}

type Liking = nothing | monday | tuesday | early | late | all | shut

table days_of(liking: Liking) -> List<Weekday> {
  :nothing => []
  :monday  => [:monday]
  :tuesday => [:tuesday]
  :early   => [:tuesday, :monday]
  :late    => [:wednesday, :tuesday]
  :all     => [:monday, :wednesday, :tuesday]
  :shut    => [:thursday]
}

// Single steps seldom add up to a day that changes hands, so some have several growers act.
type Step =
  | rank(Who, Liking)
  | all_rank(Liking)
  | give_back(Who)
  | partners_give_back
  | keep(Who)
  | hand_out
  | next_day
  | disable_and_enable(Who)
  | restart
  | break_or_mend_mail

type Steps = List<Step> where it.size <= 3

// ## The model

type Model {
  holders: List<List<Text>>,  // by day and then by kilo, with "" for nobody
  list: List<Text> = ["cy", "di", "ed flo"],
  spare_days: Map<Who, List<Weekday>> = Map(),
  yeses: List<Who> = [],
  history: List<Text> = [],
  today: Int = 6,  // of March
  is_mail_down: Bool = false,
  unsent: List<(Who, Weekday, Text)> = [],
  sent: List<Text> = [],
}

fn new_model() -> Model {
  monday = List.filled_by(
    1_000,
    kilo => Text(if kilo < 400 { "ann" } else if kilo < 700 { "bo" } else { "" }),
  )
  Model { holders: [monday] + [1_000, 500, 0, 0, 0, 0].map(kilos => List.filled(kilos, Text(""))) }
}

fn growers_in(party: Str) -> List<Who> { Who.all.filter(who => who.party == party) }

fn Model.is_on_offer(self, day: Weekday) -> Bool { @today < 8 + Int(day) - 1 }

fn Model.day_of(self, party: Str) -> Weekday? {
  Weekday.all.first_where(day => @holders[Int(day)].has(party))
}

// The mill is open for 40 quarters of an hour.
fn Model.time_of(self, day: Weekday, kilo: Int) -> TimeOfDay {
  at_hour(8).plus(15m * (40 * kilo / @holders[Int(day)].size))
}

fn Model.choices(self, party: Str) -> List<Weekday> {
  rankings = growers_in(party).map(who => @spare_days.get(who) else [])
  Weekday.all.filter(day => rankings.all(days => days.has(day))).sorted_by(day => {
    (rankings.sum(days => Int(days.find(day) else panic("it's shared"))), Int(day))
  })
}

// This and the next two return false for a request that has to be refused.
fn Model.rank(edit self, who: Who, days: List<Weekday>) -> Bool {
  is_fair = @list.has(who.party)
    and days.all(day => @is_on_offer(day) and who.kilos <= @holders[Int(day)].size)
  if is_fair { @spare_days[who] = days }
  is_fair
}

fn Model.keep(edit self, who: Who) -> Bool {
  @yeses.retain(other => other != who)
  @day_of(who.party) is not none
}

fn Model.give_back(edit self, who: Who) -> Bool {
  day = @day_of(who.party) else return false
  if @today >= 8 + Int(day) { return false }
  @yeses.push(who)
  if growers_in(who.party).any(other => not @yeses.has(other)) { return true }

  for edit holder in @holders[Int(day)] {
    if holder == who.party { holder = "" }
  }

  @yeses.retain(other => other.party != who.party)
  @spare_days.retain((other, _) => other.party != who.party)
  @unsent.retain(((other, _, _)) => other.party != who.party)
  @list.push(who.party)
  @history.push("{who.party} gave {day.name}")
  true
}

// Returns how many are placed.
fn Model.hand_out(edit self) -> Int {
  placed = (copy @list).filter(party => @place(party))
  @list.retain(party => not placed.has(party))
  placed.size
}

fn Model.place(edit self, party: Str) -> Bool {
  kilos = growers_in(party)[0].kilos
  for day in @choices(party).filter(day => @is_on_offer(day)) {
    var run = 0
    for kilo in 0..@holders[Int(day)].size {
      run = if @holders[Int(day)][kilo] == "" { run + 1 } else { 0 }
      if run < kilos { continue }
      for taken in kilo + 1 - kilos..=kilo { @holders[Int(day)][taken] = party }
      @history.push("{party} got {day.name}")
      @write_to(party, day, @time_of(day, kilo + 1 - kilos))
      return true
    }
  }

  false
}

fn Model.write_to(edit self, party: Str, day: Weekday, at: TimeOfDay) {
  clock =
    "{(at.hour + 11) % 12 + 1}:{at.minute.zero_pad(2)} {if at.hour < 12 { "AM" } else { "PM" }}"
  for who in growers_in(party) {
    @unsent.push((who, day, "{who.name}: {day.label}, Mar {8 + Int(day)} at {clock}"))
  }
}

fn Model.send_mail(edit self) {
  if @is_mail_down { return }
  for (_, day, text) in replace(edit @unsent, []) {
    if @today < 8 + Int(day) { @sent.push(text) }
  }
}

// Each run of kilos that has one holder, with when it begins and how long it is.
fn Model.runs(self, day: Weekday) -> List<(Text, TimeOfDay, Int)> {
  var runs = List<(Text, TimeOfDay, Int)>()
  for kilo, holder in @holders[Int(day)] {
    if runs.last()?.0 != holder { runs.push((holder, @time_of(day, kilo), 0)) }
    runs[runs.size - 1].2 += 1
  }

  runs
}

// ## Playing both

// `growers` is in the order of Who.
data Mill { manager: TestClient, growers: List<TestClient> }

fn as_sent(days: List<Weekday>) -> SpareDays? { SpareDays { days: try Ranking.of(days) } }

fn take_step(edit model: Model, edit mill: Mill, step: Step) {
  (manager, growers) = (copy mill.manager, copy mill.growers)
  match step {
    :rank(who, liking) => {
      change = Edit.of(as_sent(model.spare_days.get(who) else []), as_sent(days_of(liking)))
      expect is_accepted(() => {
        _ = growers[Int(who)].send(Server.waiting_list.rank(march(8), change))
      }) == model.rank(who, days_of(liking))
    }
    :all_rank(liking) => for who in Who.all { take_step(edit model, edit mill, :rank(who, liking)) }
    :give_back(who) => {
      slot = slot_of(growers[Int(who)])
        else Slot { day: :monday, arrival: at_hour(8), origin: :draw(1) }
      call = Server.waiting_list.give_back(march(8), Seen.of(slot))
      expect is_accepted(() => growers[Int(who)].send(call)) == model.give_back(who)
    }
    :partners_give_back => for who in growers_in("ed flo") {
      take_step(edit model, edit mill, :give_back(who))
    }
    :keep(who) => {
      expect is_accepted(() => growers[Int(who)].send(Server.waiting_list.keep_day(march(8))))
        == model.keep(who)
    }
    :hand_out => {
      placed = model.hand_out()
      expect manager.send(Server.waiting_list.prospects()).sum(it => it.would_place) == placed
      expect is_accepted(() => {
        count = hand_out(manager)
        expect count == placed
      }) == (placed > 0)
    }
    :next_day => {
      wait(24h, jumps: 1)
      model.today += 1
    }
    :disable_and_enable(who) =>
      mill.growers[Int(who)] = disabled_and_enabled(manager, growers[Int(who)])
    :restart => {
      kill()
      start([])
    }
    :break_or_mend_mail => {
      model.is_mail_down = not model.is_mail_down
      set_peer("smtp", if model.is_mail_down { :down } else { :ok }, optional: true)
      wait(15m)
    }
  }
}

fn party_in(entry: Entry) -> Text { entry.shares.map(share => share.name).join(" ") }

fn compare(model: Model, growers: [TestClient]) {
  shown = growers[0].send(Server.timetables.one(march(8)))
  expect shown.days.map(
    it => it.periods.map(period => (period.entry.map(party_in) else "", period.from, period.kilos))
  ) == Weekday.all[..3].map(day => model.runs(day))
  expect shown.waiting.map(it => (party_in(it.entry), it.spare_days))
    == model.list.map(party => (party, model.choices(party)))
  expect model.history == shown.history.flat_map(event => event.deed.moves().map(move => {
    "{party_in(move.entry)} {if event.deed is :gave_back(_) { "gave" } else { "got" }} {move.day.name}"
  }))

  largest_free = Weekday.all.map(day => {
    model.runs(day).filter(run => run.0 == "").map(run => run.2).max() else 0
  })

  for who in Who.all {
    place = waiting_place_of(growers[Int(who)])
    expect place is none or place?.largest_free == largest_free
    expected = model.day_of(who.party).map(day => {
      (day, model.time_of(day, model.holders[Int(day)].find(who.party) else panic("it's theirs")))
    })

    expect slot_of(growers[Int(who)]).map(slot => (slot.day, slot.arrival)) == expected
  }
}

test "a week after its draw agrees with a plain model" (rounds: [(Who, Liking, Steps); 5]) {
  set_time_limit(5m)
  after_the_draw(cast => {
    var mill = Mill {
      manager: cast.manager,
      growers: [cast.ann, cast.bo, cast.cy, cast.di, cast.ed, cast.flo],
    }

    var model = new_model()
    since = checkpoint()
    drawn = cast.gus.send(Server.draws.one(march(8)))
    wait(5 * 24h, jumps: 1)
    for (who, liking, steps) in rounds {
      for step in [Step.give_back(who), :all_rank(liking)] + steps + [Step.hand_out] {
        take_step(edit model, edit mill, step)
        compare(model, mill.growers)
        model.send_mail()
        expect mails(since) == model.sent.sorted_by(text => text.cut(':').0)
      }
    }

    expect cast.gus.send(Server.draws.one(march(8))) == drawn
    expect mill.growers.map(olives_of) == [1, 1, 2, 2, 2, 2]
  })
}
