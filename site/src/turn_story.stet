// Explains one turn: whose olive it was, what their odds were, and why they got the day that they
// did.
import icons { Icon }
import ../../share/draw { Draw, choice_taken, choices_tried }
import ../../share/entry { Entry }
import ../../share/placing
import ../../share/week { Weekday }
import ../../share/wording

pub view TurnStory(draw: Draw, at: Int, my_id: Str) {
  live turn = draw.turns[at]
  live entry = @turn.entry
  live in_jar = draw.turns[at..].sum(later => later.entry.olives())

  <hgroup>
    <p>"Olive {at + 1} of {draw.turns.size}"</p>
    <h2 class.mine={@entry.has_grower(my_id)}>
      "{wording.entry(@entry)}, {wording.kilos(@entry.kilos())}"
    </h2>
  </hgroup>
  <p class="odds">
    if at + 1 == draw.turns.size {
      "The last entry in the jar, with {wording.olives(@in_jar)}."
    } else {
      "Had {wording.olive_count(@entry.olives())} of the {wording.olives(@in_jar)} left, {wording.chance(@entry.olives(), @in_jar)}."
    }
  </p>
  <ol>
    for place, day in choices_tried(@turn) key day {
      <li class.taken={@turn.day == day} style.animation-delay="{300 + 250 * place}ms">
        <Icon name={if @turn.day == day { icons.circle_check } else { icons.circle_x }}/>
        <span>"{wording.ordinal(place + 1)} choice, {day.label}: {finding(draw, at, day)}"</span>
      </li>
    }
  </ol>
  <p class="verdict">{verdict(draw, at)}</p>
  if @entry.shares.size > 1 { <Partners entry={@entry}/> }
}

fn finding(draw: Draw, at: Int, day: Weekday) -> Text {
  room = placing.room_left(draw.capacities, draw.turns[..at], day)
  if draw.turns[at].day == day { return "fits in the {wording.kilos(room)} left" }
  if draw.obstacle(draw.turns[at].entry, day) is some(obstacle) {
    return wording.never_possible(obstacle, "their")
  }

  if draw.capacities[Int(day)] == 0 { return "no longer on offer" }
  if room == 0 { "full" } else { "only {wording.kilos(room)} left" }
}

fn verdict(draw: Draw, at: Int) -> Text {
  turn = draw.turns[at]
  if turn.entry.choices().is_empty() { return "Waits, since the partners had no day in common." }
  result = if turn.day is some(day) { "Presses on {wording.day(draw.week, day)}" } else { "Waits" }
  match draw.olive_change(turn) {
    :back_to_one if choice_taken(turn) == 1 => "{result}."
    :back_to_one => "{result}, its best possible day, and has one olive next time."
    :one_more => "{result}, and gets an extra olive next time."
    :unchanged => "Waits with the same olives, since none of its days was possible."
  }
}

view Partners(entry: Entry) {
  <ul class="partners muted">
    for share in entry.shares key share.grower_id {
      <li>
        "{wording.name(share.name)} had {(share.misses + 1).with_noun("olive", "olives")}, and ranked {wording.days(share.ranking)}."
      </li>
    }
  </ul>
}
