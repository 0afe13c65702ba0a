// Plays generated seasons on the server and on a plain model of SPEC.md and NOTES.md, which shares
// no code with it. The rules only say what mustn't be saved, so this also shows that a fair request
// is accepted. waiting_model.tests goes on from the draw.
import calls { Edit, Seen }
import server/scenarios { TestClient, kill, start, wait }
import ../share/entry { Entry }
import ../share/week { Monday, Plan, Week, Weekday, march, usual_plan }
import ./account
import ./draws
import ./entries
import ./harvests
import ./helpers/accounts { disabled_and_enabled, invited, signed_in }
import ./helpers/entering { agree_with, enter, team_up }
import ./helpers/refusals { is_accepted }
import ./main { play }
import ./partners
import ./weeks

with scenarios

const smallest_batch = 300

// A week opens with the usual plan, and the manager may change it.
type Room = usual | tight | roomy | no_tuesday

table capacities_of(room: Room) -> List<Int> {
  :usual      => [600, 600, 500, 0, 0, 0, 0]
  :tight      => [300, 350, 300, 0, 0, 0, 0]
  :roomy      => [900, 600, 500, 0, 0, 0, 0]
  :no_tuesday => [600, 0, 500, 0, 0, 0, 0]
}

fn plan_with(room: Room) -> Plan {
  Plan { ..usual_plan(), capacities: capacities_of(room).map(kilos => kilos), smallest_batch }
}

type Who = ann | bo | cy | di | ed

table Load | kilos: Int {
  small    | 200
  tiny     | 100
  nearly   | 299
  whole    | 300
  huge     | 600
}

type Liking = monday | early | late | all | backward

table days_of(liking: Liking) -> List<Weekday> {
  :monday   => [:monday]
  :early    => [:tuesday, :monday]
  :late     => [:wednesday, :tuesday]
  :all      => [:monday, :tuesday, :wednesday]
  :backward => [:wednesday, :tuesday, :monday]
}

// Each is so many days after the week's Monday.
table Lateness    | days: Int {
  saturday_before | -2
  sunday_before   | -1
  monday          | 0
  tuesday         | 1
}

// In `team_up`, everyone in both parties says yes. Single answers seldom add up to a partnership.
type Step =
  | enter(Who, Load, Liking)
  | all_bring_less
  | withdraw(Who)
  | disable_and_enable(Who)
  | agree(Who, Who)
  | team_up(Who, Who)
  | decline(Who, Who)
  | leave(Who)
  | change_plan(Room)
  | wait_until(Lateness)
  | restart

type Steps = List<Step> where it.size <= 10
data Round { first_entries: [(Load, Liking); 5], steps: Steps }

// ## The model

data Harvest { kilos: Int, days: List<Weekday>, party: Int }

type Model {
  room: Room = :usual,
  harvests: Map<Who, Harvest> = Map(),
  removed_kilos: Map<Who, Int> = Map(),
  yeses: List<(Who, List<Who>)> = [],  // who said yes, and to which would-be party
  misses: [Int; 5] = [0; 5],
  last_party: Int = 0,

  // These are days of March.
  today: Int = 1,
  monday: Int = 8,
}

fn Model.largest_day(self) -> Int { capacities_of(@room).max() else panic("a week has days") }

// A day has no room once the day for picking its fruit has begun.
fn Model.on_offer(self) -> List<Int> {
  List.filled_by(7, day => if @today >= @monday + day - 1 { 0 } else { capacities_of(@room)[day] })
}

fn Model.party(self, who: Who) -> List<Who> {
  own = @harvests.get(who) else return []
  Who.all.filter(other => @harvests.get(other)?.party == own.party)
}

fn Model.parties(self) -> List<List<Who>> {
  Who.all.filter(who => @party(who).first() == who).map(who => @party(who))
}

fn Model.kilos(self, party: [Who]) -> Int { party.sum(who => @harvests[who].kilos) }

fn Model.shared_days(self, party: [Who]) -> List<Weekday> {
  Weekday.all.filter(day => party.all(who => @harvests[who].days.has(day)))
}

fn Model.choices(self, party: [Who]) -> List<Weekday> {
  @shared_days(party).sorted_by(day => {
    (party.sum(who => Int(@harvests[who].days.find(day) else panic("it's shared"))), Int(day))
  })
}

fn Model.lapse(edit self, who: Who) { @yeses.retain(yes => not yes.1.has(who)) }

fn Model.form_party(edit self, party: [Who]) {
  @last_party += 1
  for who in party {
    @harvests[who].party = @last_party
    @lapse(who)
  }
}

// This and `agree` return false for a request that has to be refused.
fn Model.enter(edit self, who: Who, kilos: Int, days: List<Weekday>) -> Bool {
  partners = @party(who).filter(other => other != who)
  if days.any(day => kilos > @on_offer()[Int(day)]) { return false }
  if not partners.is_empty() {
    // The plan may have shrunk under them. Nobody is refused for making that no worse.
    limit = max(@largest_day(), @kilos(@party(who)))
    if kilos >= smallest_batch or kilos + @kilos(partners) > limit { return false }
  }

  if kilos >= smallest_batch { @lapse(who) }
  @last_party += 1
  party = @harvests.get(who)?.party else @last_party
  @harvests[who] = Harvest { kilos, days, party }
  _ = @removed_kilos.swap_remove(who)
  true
}

fn Model.agree(edit self, who: Who, other: Who) -> Bool {
  if not @harvests.has(who) or @party(who).has(other) { return false }
  both = (@party(who) + @party(other)).sorted_by(it => Int(it))
  if @kilos(both) > @largest_day() or both.any(it => @harvests[it].kilos >= smallest_batch) {
    return false
  }

  @yeses.push((who, both))
  if both.all(it => @yeses.has((it, both))) { @form_party(both) }
  true
}

fn Model.decline(edit self, who: Who, other: Who) -> Bool {
  if @party(who).has(other) { return false }
  @yeses.retain(yes => not (yes.1.has(who) and yes.1.has(other)))
  true
}

fn Model.day_for(self, party: [Who], room: [Int]) -> Weekday? {
  @choices(party).first_where(choice => @kilos(party) <= room[Int(choice)])
}

// Takes the parties in the order that they came out, and returns their days.
fn Model.draw(edit self, order: [List<Who>]) -> List<Weekday?> {
  var room = @on_offer(), days = List<Weekday?>()
  for party in order {
    (day, had_it_been_first) = (@day_for(party, room), @day_for(party, @on_offer()))
    if day is some(taken) { room[Int(taken)] -= @kilos(party) }
    days.push(day)
    if had_it_been_first is none { continue }
    for who in party {
      @misses[Int(who)] = if day == had_it_been_first { 0 } else { @misses[Int(who)] + 1 }
    }
  }

  days
}

// ## Playing both

// The people in a season. `growers` is in the order of Who.
data Mill { manager: TestClient, growers: List<TestClient> }

fn take_step(edit model: Model, edit mill: Mill, monday: Monday, step: Step) {
  growers = copy mill.growers
  match step {
    :enter(who, load, liking) => {
      expect is_accepted(() => enter(growers[Int(who)], load.kilos, days_of(liking)))
        == model.enter(who, load.kilos, days_of(liking))
    }
    :all_bring_less => for who, harvest in copy model.harvests {
      kilos = harvest.kilos - 1
      expect is_accepted(() => enter(growers[Int(who)], kilos, harvest.days))
        == model.enter(who, kilos, harvest.days)
    }
    :withdraw(who) => if growers[Int(who)].send(Server.harvests.mine()) is some(estimate) {
      growers[Int(who)].send(Server.harvests.withdraw(monday, Seen.of(estimate)))
      _ = model.harvests.swap_remove(who)
      model.lapse(who)
    }
    :disable_and_enable(who) => {
      mill.growers[Int(who)] = disabled_and_enabled(mill.manager, growers[Int(who)])
      if model.harvests.swap_remove(who) is some(harvest) {
        model.removed_kilos[who] = harvest.kilos
      }

      model.lapse(who)
    }
    :agree(who, other) => if model.harvests.has(other) {
      expect is_accepted(() => agree_with(growers[Int(who)], other.name)) == model.agree(who, other)
    }
    :team_up(one, other) => {
      (own, others) = (model.party(one), model.party(other))
      for who in own { take_step(edit model, edit mill, monday, :agree(who, other)) }
      for who in others { take_step(edit model, edit mill, monday, :agree(who, one)) }
    }
    :decline(who, other) => {
      declining = Server.partners.decline(monday, growers[Int(other)].send(Server.account.me()).id)
      expect is_accepted(() => growers[Int(who)].send(declining)) == model.decline(who, other)
    }
    :leave(who) => {
      growers[Int(who)].send(Server.partners.leave(monday))
      if model.party(who).size > 1 { model.form_party([who]) }
    }
    :change_plan(room) => {
      change = Edit.of(plan_with(model.room), plan_with(room))
      has_days = model.on_offer().sum() > 0
      expect is_accepted(() => {
        _ = mill.manager.send(Server.weeks.change_plan(monday, change))
      }) == has_days

      if has_days { model.room = room }
    }
    :wait_until(lateness) => while model.today < model.monday + lateness.days {
      wait(24h, jumps: 1)
      model.today += 1
    }
    :restart => {
      kill()
      start([])
    }
  }
}

fn named(names: [Text]) -> List<Who> { Who.all.filter(who => names.has(who.name)) }

fn party_in(entry: Entry) -> List<Who> { named(entry.shares.map(share => share.name)) }

fn in_order(parties: [List<Who>]) -> List<List<Who>> { parties.sorted_by(party => Int(party[0])) }

fn compare_entries(model: Model, growers: [TestClient]) {
  listed = growers[0].send(Server.entries.list())
  expect in_order(listed.map(party => named(party.growers.map(it => it.name)))) == model.parties()
  for who, harvest in model.harvests {
    shown = growers[Int(who)].send(Server.partners.mine())?.shared_days
    expect shown
      == if harvest.kilos < smallest_batch {
        some(model.shared_days(model.party(who)))
      } else {
        none
      }
  }
}

// Every yes that could still count has to be on the screen of everyone it's about, or they couldn't
// say no. No other yes may be shown.
fn compare_requests(model: Model, growers: [TestClient]) {
  for who in Who.all {
    var shown = Set<(Who, List<Who>)>()
    if growers[Int(who)].send(Server.partners.mine()) is some(partnership) {
      for other in partnership.candidates {
        both = partnership.party.growers + other.party.growers
        agreed = both.filter(it => other.agreed.has(it.id)).map(it => it.name)
        for sayer in named(agreed) { shown.add((sayer, named(both.map(it => it.name)))) }
      }
    }

    standing = Set.of(model.yeses.filter(yes => yes.1.has(who)))
    expect shown.size == standing.size and standing.all(yes => shown.has(yes))
  }
}

fn close_week(edit model: Model, manager: TestClient, monday: Monday) {
  week = Week { monday, plan: plan_with(model.room) }
  in_jar = model.parties().filter(party => model.kilos(party) >= smallest_batch)
  may_draw = in_jar.size > 0 and model.on_offer().sum() > 0
  lost = Weekday.all.filter(day => model.on_offer()[Int(day)] < week.plan.capacities[Int(day)])
  expect manager.send(Server.weeks.current())?.offer.lost_days() == lost
  expect is_accepted(() => manager.send(Server.draws.make(Seen.of(week), lost))) == may_draw
  if not may_draw {
    manager.send(Server.weeks.cancel(Seen.of(week)))
  } else {
    drawn = manager.send(Server.draws.one(monday))
    order = drawn.turns.map(turn => party_in(turn.entry))
    expect in_order(order) == in_jar
    expect in_order(drawn.left_out.map(party_in))
      == model.parties().filter(party => not in_jar.has(party))
    expect drawn.removed.map(harvest => (harvest.name, Int(harvest.kilos))).sorted()
      == model.removed_kilos.map((who, kilos) => (Text(who.name), kilos)).sorted()
    expect drawn.turns.map(turn => turn.day) == model.draw(order)
  }

  model = Model { misses: model.misses, today: model.today, monday: model.monday + 7 }
}

test "three weeks at the mill agree with a plain model" (rounds: [Round; 3]) {
  set_time_limit(5m)
  play(() => {
    manager = signed_in("manager")
    var mill = Mill { manager, growers: Who.all.map(who => invited(who.name).0) }
    var model = Model {}
    for number, round in rounds {
      monday = march(8 + 7 * number)
      manager.send(Server.weeks.open(Week { monday, plan: plan_with(:usual) }))
      for at, (load, liking) in round.first_entries {
        take_step(edit model, edit mill, monday, :enter(Who.all[at], load, liking))
      }

      // Ann and Bo always try to team up, and Cy always asks Di. So partners are often in the jar,
      // and a request is often waiting.
      for step in [Step.team_up(:ann, :bo), :agree(:cy, :di)] + round.steps {
        take_step(edit model, edit mill, monday, step)
        compare_entries(model, mill.growers)
        compare_requests(model, mill.growers)
      }

      close_week(edit model, manager, monday)
      expect mill.growers.map(grower => grower.send(Server.entries.my_misses())) == model.misses
    }
  })
}
