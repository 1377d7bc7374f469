// The drawing of a strip, rolled up on its tray.
import ../../share/recipe { Filling, Tray }
import ../../share/slicing { Line }
import ../../share/spiral { cell_at, coil_start }
import ./roll_paths { along_strip, cell_size, inner_edge }

// A turn to draw attention to: its word's positions from `start` up to `end`, and its slice.
pub data Highlight { start: Int = 0, end: Int = 0, slice: Line? = none }

// `children` are laid over the drawing, in a box that covers just the tray's cells.
pub view Roll(
  tray: Tray,
  filling: Filling,
  strip: Str,
  highlight: Highlight = Highlight {},
  children: view(),
) {
  live side = tray.width() * cell_size

  <div class="tray filling-{filling.name}">
    <div class="cells">
      <svg
        viewBox="{-@side / 2} {-@side / 2} {@side} {@side}"
        role="img"
        aria-label="A roll of {strip.size} letters"
      >
        <EmptyCells start={strip.size} end={tray.capacity()}/>
        <Cake length={strip.size}/>
        <Marks highlight={highlight}/>
        <Letters strip={strip} highlight={highlight}/>
      </svg>
      children()
    </div>
  </div>
}

// Shows where the next letters will land.
view EmptyCells(start: Int, end: Int) {
  if start < end { <path class="track" d={along_strip(start - 1, end)}/> }
  for position in start..end {
    cell = cell_at(position)
    <circle class="spot" cx={cell.x * cell_size} cy={cell.y * cell_size} r="8"/>
  }
}

view Cake(length: Int) {
  <path class="crust" d={sponge_path(length)}/>

  // Each coil is painted over those outside it, in alternate shades, so that they can be counted.
  for coil in reverse 0..=cell_at(length - 1).coil() {
    <path
      class="sponge"
      class.golden={coil % 2 == 0}
      d={sponge_path(min(length, coil_start(coil + 1)))}
    />
  }
  <path class="jam" d={inner_edge(length)}/>
  <path class="shine" d={inner_edge(length)}/>
}

// The inner edge fills the gaps that round corners would leave between the coils. It stops
// short, so that it doesn't bulge out at the end of the strip.
fn sponge_path(length: Int) -> Text { along_strip(0, length) + inner_edge(length - 2) }

view Marks(highlight: Highlight) {
  if highlight.start < highlight.end {
    <path class="cream" d={along_strip(highlight.start, highlight.end)}/>
  }
  if highlight.slice is some(Line { first, last }) {
    <line
      class="cut"
      x1={first.x * cell_size}
      y1={first.y * cell_size}
      x2={last.x * cell_size}
      y2={last.y * cell_size}
    />
  }
}

view Letters(strip: Str, highlight: Highlight) {
  live sliced = highlight.slice?.cells() else []

  for position in 0..strip.size {
    cell = cell_at(position)
    <text
      class="letter"
      class.fresh={highlight.start <= position < highlight.end}
      class.sliced={@sliced.has(cell)}
      x={cell.x * cell_size}
      y={cell.y * cell_size}
    >
      {strip[position..position + 1]}
    </text>
  }
}
