// How a scene gives back days, ranks spare ones and hands them out, in the week of March 8.
import calls { Edit, ExportCall, Seen }
import server/scenarios { TestClient }
import ../../share/entry { Ranking }
import ../../share/slot { Slot }
import ../../share/week { march }
import ../standing { Standing, WaitingPlace }
import ../timetables
import ../waiting_list { SpareDays }

fn standing_of(grower: TestClient, monday: Int) -> Standing? {
  grower.send(Server.timetables.one(march(monday))).summary.mine?.standing
}

pub fn slot_of(grower: TestClient, monday: Int = 8) -> Slot? {
  if standing_of(grower, monday) is some(:pressing(slot, _)) { slot } else { none }
}

pub fn waiting_place_of(grower: TestClient) -> WaitingPlace? {
  if standing_of(grower, 8) is some(:on_the_list(_, place)) { place } else { none }
}

// The call that gives back the day which `owner` has now.
pub fn giving_back(owner: TestClient, monday: Int = 8) -> ExportCall<()> {
  slot = slot_of(owner, monday) else panic("they have no day")
  Server.waiting_list.give_back(march(monday), Seen.of(slot))
}

pub fn give_back(grower: TestClient) { grower.send(giving_back(grower)) }

pub fn rank_spare(grower: TestClient, days: Ranking?) {
  saved = waiting_place_of(grower)?.own_days
  change = Edit.of(saved, days.map(ranked => SpareDays { days: ranked }))
  _ = grower.send(Server.waiting_list.rank(march(8), change))
}

// Each entry on the list with its spare days, as in "cy: Tue, Wed".
pub fn list_seen_by(viewer: TestClient) -> List<Text> {
  viewer.send(Server.timetables.one(march(8))).waiting.map(waiter => {
    names = waiter.entry.shares.map(share => share.name).join(" ")
    "{names}: {waiter.spare_days.map(day => day.label[..3]).join(", ")}".trim()
  })
}

// How many entries a hand-out would place, in each week that has a day on offer.
pub fn would_place(manager: TestClient) -> List<Int> {
  manager.send(Server.waiting_list.prospects()).map(prospect => prospect.would_place)
}

// Returns how many entries it placed.
pub fn hand_out(manager: TestClient) -> Int { manager.send(Server.waiting_list.hand_out(march(8))) }

pub const nobody_to_place = "A hand-out would place nobody now."
