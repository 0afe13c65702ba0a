// Plays generated seasons on the server and on a plain model of NOTES.md, which shares no code with
// it. The rules only say what mustn't be saved, so this also shows that a fair request is accepted.
import calls { Seen }
import server/scenarios { TestClient, kill, start }
import ../share/entry { Entry }
import ../share/week { Plan, Week, Weekday, march, usual_plan }
import ./account { signed_in }
import ./harvests { enter }
import ./main { play }
import ./partners { agree_with }
import ./people { invited }
import ./draws
import ./entries
import ./weeks

with scenarios

const capacities = [600, 600, 500, 0, 0, 0, 0]
const smallest_batch = 300

type Who = ann | bo | cy | di | ed

table Load | kilos: Int {
  small    | 200
  tiny     | 100
  nearly   | 299
  whole    | 300
  huge     | 600
}

type Liking = monday | early | late | all | backward

table days_of(liking: Liking) -> List<Weekday> {
  :monday   => [:monday]
  :early    => [:tuesday, :monday]
  :late     => [:wednesday, :tuesday]
  :all      => [:monday, :tuesday, :wednesday]
  :backward => [:wednesday, :tuesday, :monday]
}

// In `team_up`, everyone in both parties says yes. Single answers seldom add up to a partnership.
type Step =
  | enter(Who, Load, Liking)
  | withdraw(Who)
  | agree(Who, Who)
  | team_up(Who, Who)
  | leave(Who)
  | restart

type Steps = List<Step> where it.size <= 10
data Round { first_entries: [(Load, Liking); 5], steps: Steps }

// ## The model

data Harvest { kilos: Int, days: List<Weekday>, party: Int }

type Model {
  harvests: Map<Who, Harvest> = Map(),
  yeses: List<(Who, List<Who>)> = [],  // who said yes, and to which would-be party
  misses: [Int; 5] = [0; 5],
  last_party: Int = 0,
}

fn Model.party(self, who: Who) -> List<Who> {
  own = @harvests.get(who) else return []
  Who.all.filter(other => @harvests.get(other)?.party == own.party)
}

fn Model.parties(self) -> List<List<Who>> {
  Who.all.filter(who => @party(who).first() == who).map(who => @party(who))
}

fn Model.kilos(self, party: [Who]) -> Int { party.sum(who => @harvests[who].kilos) }

fn Model.shared_days(self, party: [Who]) -> List<Weekday> {
  Weekday.all.filter(day => party.all(who => @harvests[who].days.has(day)))
}

fn Model.choices(self, party: [Who]) -> List<Weekday> {
  @shared_days(party).sorted_by(day => {
    (party.sum(who => Int(@harvests[who].days.find(day) else panic("it's shared"))), Int(day))
  })
}

fn Model.lapse(edit self, who: Who) { @yeses.retain(yes => not yes.1.has(who)) }

fn Model.form_party(edit self, party: [Who]) {
  @last_party += 1
  for who in party {
    @harvests[who].party = @last_party
    @lapse(who)
  }
}

// This and `agree` return false for a request that has to be refused.
fn Model.enter(edit self, who: Who, kilos: Int, days: List<Weekday>) -> Bool {
  partners = @party(who).filter(other => other != who)
  if days.any(day => kilos > capacities[Int(day)]) { return false }
  if not partners.is_empty() and (kilos >= smallest_batch or kilos + @kilos(partners) > 600) {
    return false
  }

  if kilos >= smallest_batch { @lapse(who) }
  @last_party += 1
  party = @harvests.get(who)?.party else @last_party
  @harvests[who] = Harvest { kilos, days, party }
  true
}

fn Model.agree(edit self, who: Who, other: Who) -> Bool {
  if not @harvests.has(who) or @party(who).has(other) { return false }
  both = (@party(who) + @party(other)).sorted_by(it => Int(it))
  if @kilos(both) > 600 or both.any(it => @harvests[it].kilos >= smallest_batch) { return false }

  @yeses.push((who, both))
  if both.all(it => @yeses.has((it, both))) { @form_party(both) }
  true
}

// Takes the parties in the order that they came out, and returns their days.
fn Model.draw(edit self, order: [List<Who>]) -> List<Weekday?> {
  var room = capacities, days = List<Weekday?>()
  for party in order {
    choices = @choices(party)
    day = choices.first_where(choice => @kilos(party) <= room[Int(choice)])
    if day is some(taken) { room[Int(taken)] -= @kilos(party) }
    days.push(day)
    if choices.is_empty() { continue }
    for who in party {
      @misses[Int(who)] = if day == choices[0] { 0 } else { @misses[Int(who)] + 1 }
    }
  }

  days
}

// ## Playing both

fn is_accepted(call: fn() fails calls.CallError) -> Bool {
  call() catch refusal {
    expect refusal.kind is :invalid
    return false
  }

  true
}

fn take_step(edit model: Model, growers: [TestClient], week: Week, step: Step) {
  match step {
    :enter(who, load, liking) => {
      expect is_accepted(() => enter(growers[Int(who)], load.kilos, days_of(liking)))
        == model.enter(who, load.kilos, days_of(liking))
    }
    :withdraw(who) => if growers[Int(who)].send(Server.harvests.mine()) is some(estimate) {
      growers[Int(who)].send(Server.harvests.withdraw(week.monday, Seen.of(estimate)))
      _ = model.harvests.swap_remove(who)
      model.lapse(who)
    }
    :agree(who, other) => if model.harvests.has(other) {
      expect is_accepted(() => agree_with(growers[Int(who)], other.name)) == model.agree(who, other)
    }
    :team_up(one, other) => {
      (own, others) = (model.party(one), model.party(other))
      for who in own { take_step(edit model, growers, week, :agree(who, other)) }
      for who in others { take_step(edit model, growers, week, :agree(who, one)) }
    }
    :leave(who) => {
      growers[Int(who)].send(Server.partners.leave(week.monday))
      if model.party(who).size > 1 { model.form_party([who]) }
    }
    :restart => {
      kill()
      start([])
    }
  }
}

fn named(names: [Text]) -> List<Who> { Who.all.filter(who => names.has(who.name)) }

fn party_in(entry: Entry) -> List<Who> { named(entry.shares.map(share => share.name)) }

fn in_order(parties: [List<Who>]) -> List<List<Who>> { parties.sorted_by(party => Int(party[0])) }

fn compare_entries(model: Model, growers: [TestClient]) {
  listed = growers[0].send(Server.entries.list())
  expect in_order(listed.map(party => named(party.growers.map(it => it.name)))) == model.parties()
  for who, harvest in model.harvests {
    shown = growers[Int(who)].send(Server.partners.mine())?.shared_days
    expect shown
      == if harvest.kilos < smallest_batch {
        some(model.shared_days(model.party(who)))
      } else {
        none
      }
  }
}

fn close_week(edit model: Model, manager: TestClient, week: Week) {
  in_jar = model.parties().filter(party => model.kilos(party) >= smallest_batch)
  expect is_accepted(() => manager.send(Server.draws.make(Seen.of(week)))) == (in_jar.size > 0)
  if in_jar.is_empty() {
    manager.send(Server.weeks.cancel(Seen.of(week)))
  } else {
    drawn = manager.send(Server.draws.one(week.monday))
    order = drawn.turns.map(turn => party_in(turn.entry))
    expect in_order(order) == in_jar
    expect in_order(drawn.left_out.map(party_in))
      == model.parties().filter(party => not in_jar.has(party))
    expect drawn.turns.map(turn => turn.day) == model.draw(order)
  }

  model = Model { misses: model.misses }
}

test "three weeks at the mill agree with a plain model" (rounds: [Round; 3]) {
  set_time_limit(5m)
  play(() => {
    (manager, growers) = (signed_in("manager"), Who.all.map(who => invited(who.name).0))
    plan = Plan { ..usual_plan(), capacities: capacities.map(kilos => kilos), smallest_batch }
    var model = Model {}
    for number, round in rounds {
      week = Week { monday: march(8 + 7 * number), plan }
      manager.send(Server.weeks.open(week))
      for at, (load, liking) in round.first_entries {
        take_step(edit model, growers, week, :enter(Who.all[at], load, liking))
      }

      // Ann and Bo always try to team up, so that partners are often in the jar.
      for step in [Step.team_up(:ann, :bo)] + round.steps {
        take_step(edit model, growers, week, step)
        compare_entries(model, growers)
      }

      close_week(edit model, manager, week)
      expect growers.map(grower => grower.send(Server.entries.my_misses())) == model.misses
    }
  })
}
