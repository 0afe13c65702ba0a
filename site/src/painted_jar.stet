// The painted jar, with a window in its belly that shows the olives.
import ./olive_heap
import ./olive_heap { Holding, Olive, window, window_radius }

// `out` has the ids of the entries that have been drawn, in order. The last one's olive is held up.
pub view PaintedJar(holdings: List<Holding>, out: List<Text> = [], label: Str) {
  live all = olive_heap.mixed(holdings)
  live radius = olive_heap.radius_for(@all.size)
  live points = olive_heap.points(@radius)
  live inside = @all.filter(olive => not out.has(olive.holder))
  live held = @all.first_where(olive => olive.holder == out.last())

  <svg viewBox="0 0 320 420" role="img" aria-label={label}>
    <ellipse class="shadow" cx="160" cy="406" rx="105" ry="10"/>
    if @held is some(olive) {
      <g class="held" key={olive.holder}><Fruit olive={olive} radius={24.0}/></g>
    }
    <Pottery/>
    for at, olive in @inside {
      point = @points.get(at) else continue
      <g class="inside" style.transform="translate({point.x}px, {point.y}px)">
        <Fruit olive={olive} radius={@radius * olive.fraction.sqrt()}/>
      </g>
    }
    <path class="glint" d="M88 240a78 78 0 0 1 44-45"/>
  </svg>
}

view Fruit(olive: Olive, radius: F64) {
  <g
    class="fruit shade-{olive.shade}"
    class.mine={olive.is_mine}
    transform="scale({radius / 10.0})"
  >
    <ellipse rx="11" ry="8.4" transform="rotate({olive.tilt})"/>
    <ellipse class="shine" cx="-2.5" cy="-3.5" rx="2.8" ry="1.5" transform="rotate(-25)"/>
  </g>
}

view Pottery() {
  <path class="handle" d="M108 116C52 86 22 140 56 190M212 116c56-30 86 24 52 74"/>
  <path
    class="cobalt"
    d="M112 96c4 34-2 44-22 56-38 24-58 62-58 110 0 62 40 108 74 128h108c34-20 74-66 74-128 0-48-20-86-58-110-20-12-26-22-22-56z"
  />
  <path class="lemon" d="M113 104h94c0 24 3 33 11 40q-58 18-116 0c8-7 11-16 11-40z"/>
  <path class="zigzag" d="M116 132l11-13 11 16 11-15 11 17 11-17 11 15 11-16 11 13"/>
  <rect class="terracotta" x="98" y="84" width="124" height="22" rx="11"/>
  <rect class="terracotta" x="96" y="384" width="128" height="22" rx="11"/>
  for dot in 0..6 key dot {
    <circle class="cream" cx={115 + dot * 18} cy="95" r="3"/>
    <circle class="cream" cx={115 + dot * 18} cy="395" r="3"/>
  }

  // The window is the middle of a sunflower.
  for petal in 0..24 key petal {
    <path
      class={if petal % 2 == 0 { "lemon" } else { "cream" }}
      d="M149 176q0-13 11-21 11 8 11 21z"
      transform="rotate({petal * 15} {window.x} {window.y})"
    />
  }
  <circle class="window" cx={window.x} cy={window.y} r={window_radius + 3.0}/>
}
