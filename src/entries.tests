import test_tabs { css }
import server/scenarios { becomes_true }
import ./helpers/accounts { invited }
import ./helpers/entering { enter, open_usual_week }
import ./main { play }

with scenarios, test_tabs

test "the jar has an olive for each whole batch, and follows other people's entries" {
  play(() => {
    (_, (ann, _)) = (open_usual_week(), invited("ann"))
    tab = ann.open_tab("/")
    expect tab.is_visible("The jar is empty") and tab.is_visible("Nobody has entered yet.")

    enter(ann, 300, [:monday])
    enter(invited("bo").0, 299, [:monday])
    enter(invited("cy").0, 950, [:tuesday])
    expect becomes_true(15s, () => tab.is_visible("2 olives in the jar"))
    expect tab.count(css(".fruit")) == 2 and tab.count(css(".fruit.mine")) == 1
    expect tab.is_visible("You have 1 olive, in purple: a 50% chance of coming out first.")
    expect tab.is_visible("1,250 kg entered, with room for 2,600 kg")
    expect tab.texts(css(".parties :is(b, small, span)")).join("|")
      == "ann|300 kg|1 olive|cy|950 kg|1 olive|bo|299 kg|Needs partners"
  })
}
