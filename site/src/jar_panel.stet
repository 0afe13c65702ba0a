// The open week's jar, and who is in it.
import ../../share/entrant { Party }
import ../../share/wording
import ../../src/weeks { OpenWeek }
import ./olive_heap { Holding }
import ./painted_jar { PaintedJar }

pub view JarPanel(open: OpenWeek, parties: List<Party>, my_id: Str) {
  live plan = open.week.plan
  live in_jar = parties.filter(party => party.is_in_jar(@plan))
  live total = @in_jar.sum(party => party.olives())
  live mine = @in_jar.first_where(party => party.has_grower(my_id))
  live holdings = @in_jar.map(party => {
    Holding { id: party.id(), parts: party.olives(), is_mine: party.has_grower(my_id) }
  })

  <section class="jar-panel" aria-label="The jar">
    <PaintedJar holdings={@holdings} label="A painted jar with {wording.olives(@total)}"/>
    <h2>
      if @in_jar.is_empty() { "The jar is empty" } else { "{wording.olives(@total)} in the jar" }
    </h2>
    if @mine is some(party) {
      <p class="my-odds">
        "You have {wording.olives(party.olives())}, in purple: {wording.chance(party.olives(), @total)} of coming out first."
      </p>
    }
    <Demand asked={@in_jar.sum(party => party.kilos())} room={open.offer.kilos()}/>
  </section>
}

view Demand(asked: Int, room: Int) {
  <div class="demand" class.over={asked > room}>
    <div class="track"><div style.width="{min(100, asked * 100 / max(1, room))}%"></div></div>
    <small class="muted">
      "{wording.kilos(asked)} entered, with room for {wording.kilos(room)}"
    </small>
  </div>
}

pub view PartyList(open: OpenWeek, parties: List<Party>, my_id: Str) {
  live by_olives = parties.sorted_by(party => {
    (not party.is_in_jar(open.week.plan), -party.olives(), party.growers.map(grower => grower.name))
  })

  <section>
    <h2>"Who has entered"</h2>
    if parties.is_empty() { <p class="muted">"Nobody has entered yet."</p> }
    <ul class="parties" aria-label="Entries">
      for party in @by_olives key party.id() {
        <li class.mine={party.has_grower(my_id)}>
          <div>
            <b>{wording.party(party)}</b> <small class="muted">
              {wording.kilos(party.kilos())}
            </small>
          </div>
          if party.is_in_jar(open.week.plan) {
            <span class="olive-count">{wording.olives(party.olives())}</span>
          } else {
            <span class="badge warning">"Needs partners"</span>
          }
        </li>
      }
    </ul>
  </section>
}
