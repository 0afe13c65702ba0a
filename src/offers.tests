// Every screen and refusal has to agree about whether a day can take some fruit.
import test_tabs { css }
import server/scenarios { wait }
import ./helpers/accounts { invited }
import ./helpers/drawn_week { rank_spare }
import ./helpers/entering { draw_week, enter, entered, open_usual_week }
import ./main { play, play_in_known_order }

with scenarios, test_tabs

const no_thursday = "Thursday isn't on offer, so take it off your list."

test "a ranking is refused for the first day that can't take the fruit, before and after the draw" {
  play_in_known_order(() => {
    (manager, _, (ann, _)) = (open_usual_week(), entered("bo", 1_000), invited("ann"))
    expect enter(ann, 700, [:wednesday, :thursday]) fails e
      and e.message
        == "The mill can only press 600 kg on Wednesday. Bring less, or take that day off your list."
    expect enter(ann, 700, [:thursday, :wednesday]) fails e and e.message == no_thursday

    enter(ann, 700, [:monday])
    _ = draw_week(manager)
    expect rank_spare(ann, [:wednesday, :thursday]) fails e
      and e.message == "The mill can only press 600 kg on Wednesday, so take it off your list."
    expect rank_spare(ann, [:thursday, :wednesday]) fails e and e.message == no_thursday
  })
}

test "once it's too late for a day, its growers are warned, and the jar and the draw leave it out" {
  play(() => {
    (manager, ann) = (open_usual_week(), entered("ann", 400, [:monday, :tuesday]))
    wait(6 * 24h)
    tab = ann.open_tab("/")
    expect tab.is_visible("The mill can no longer take your fruit on Monday, so check your days.")
    expect tab.is_visible("400 kg entered, with room for 1,600 kg")

    _ = draw_week(manager)
    tab.visit("/draws/2027-03-08")
    expect tab.texts(css(".day b")) == ["Tuesday", "Wednesday"]
    tab.click("Timetable")
    expect tab.texts(css(".timetable h3")) == ["Tuesday, Mar 9", "Wednesday, Mar 10"]
  })
}
