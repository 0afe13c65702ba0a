// Plays a draw again from its record, an olive at a time. There's no chance in this.
import icons { Icon }
import ../../share/draw { Draw }
import ../../share/wording
import ./day_loads { DayLoads }
import ./olive_heap { Holding }
import ./painted_jar { PaintedJar }
import ./turn_story { TurnStory }

const pause = 2.5s

pub view Replay(draw: Draw, my_id: Str, starts_playing: Bool) {
  var shown = 0  // how many olives are out
  var is_playing = starts_playing

  live count = draw.turns.size
  live holdings = List.filled_by(@count, at => {
    entry = draw.turns[at].entry
    Holding {
      id: entry.shares[0].grower_id,
      parts: entry.olives(),
      is_mine: entry.has_grower(my_id),
    }
  })

  live in_jar = @holdings[@shown..].sum(holding => holding.parts)
  live my_turn = draw.turns.find_where(turn => turn.entry.has_grower(my_id))

  task advance {
    run while @is_playing

    await sleep(600ms)
    loop {
      @shown = min(@shown + 1, @count)
      if @shown == @count { break }
      await sleep(pause)
    }

    @is_playing = false
  }

  fn stop_at(olive: Int) {
    @is_playing = false
    @shown = olive.clamp(0, @count)
  }

  fn play_or_pause() {
    if @shown == @count { @shown = 0 }
    @is_playing = not @is_playing
  }

  <div class="replay">
    <div class="jar">
      <PaintedJar
        holdings={@holdings}
        out={@holdings[..@shown].map(holding => holding.id)}
        label="A painted jar with {wording.olives(@in_jar)}"
      />
    </div>
    <div class="controls row">
      <button
        class="icon"
        aria-label="Previous olive"
        disabled={@shown == 0}
        on.click={stop_at(@shown - 1)}
      >
        <Icon name={icons.step_back}/>
      </button>
      <button class="primary play" on.click={play_or_pause()}>
        <Icon name={if @is_playing { icons.pause } else { icons.play }}/>
        if @is_playing { "Pause" } else if @shown == @count { "Play again" } else { "Play" }
      </button>
      <button
        class="icon"
        aria-label="Next olive"
        disabled={@shown == @count}
        on.click={stop_at(@shown + 1)}
      >
        <Icon name={icons.step_forward}/>
      </button>
      <input
        type="range"
        aria-label="Olives drawn"
        min="0"
        max={@count}
        value={@shown}
        on.input={stop_at(value)}
      />
      if @my_turn is some(at) {
        <button class="link" on.click={stop_at(at + 1)}>"Go to my olive"</button>
      }
    </div>
    <div class="story card" aria-live="polite">
      if @shown == 0 {
        <h2>"{wording.olives(@in_jar)} for {@count.with_noun("entry", "entries")}"</h2>
        <p>
          "Press Play to watch them come out just as they did. Each entry takes the best of its days that still has room for all its fruit."
        </p>
      } else {
        <TurnStory draw={draw} at={@shown - 1} my_id={my_id} key={@shown}/>
      }
    </div>
    <div class="loads"><DayLoads draw={draw} shown={@shown} my_id={my_id}/></div>
  </div>
}
