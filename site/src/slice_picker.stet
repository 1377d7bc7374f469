// A button over each letter of the tray. A slice is chosen by pressing its two ends, or by dragging
// from one to the other.
import ../../share/recipe { Tray }
import ../../share/slicing { Line }
import ../../share/spiral { Cell, Offset, cell_at }
import ./turn_draft { TurnDraft }

// `strip` ends with the player's new letters, which begin at `new_from`.
pub view SlicePicker(tray: Tray, strip: Str, new_from: Int, edit draft: TurnDraft) {
  var held: Cell? = none
  var focused: Int? = none

  // The Tab key stops at just one letter, and the arrow keys go to the others.
  live tab_stop = min(@focused else new_from, strip.size - 1)

  fn move_focus(from: Cell, across: Int, down: Int) {
    (some(x), some(y)) = (Offset.of(from.x + across), Offset.of(from.y + down)) else return
    Window.focus("letter-{Cell { x, y }.position()}")
  }

  fn let_go(cell: Cell) {
    if @held is some(first) and first != cell { @draft.note_drag(Line { first, last: cell }) }
  }

  fn end_drag() {
    @held = none
    @draft.aim = none
  }

  <div
    class="picker"
    role="group"
    aria-label="Letters to slice"
    on.pointerup={end_drag()}
    on.pointerleave={end_drag()}
    on.contextmenu={end_drag()}
  >
    for position in 0..strip.size {
      cell = cell_at(position)
      (row, column) = (cell.y + tray.radius, cell.x + tray.radius)
      share = 100.0 / F64(tray.width())
      <button
        type="button"
        class="plain"
        class.could-end={
          @draft.anchor is some(first) and Line { first, last: cell }.flaw(strip, new_from) is none
        }
        id="letter-{position}"
        aria-label="{strip[position..position + 1]}, row {row + 1}, column {column + 1}"
        aria-pressed={@draft.anchor == cell}
        tabindex={if position == @tab_stop { 0 } else { -1 }}
        style.left="{F64(column) * share}%"
        style.top="{F64(row) * share}%"
        style.width="{share}%"
        on.click={@draft.note_press(cell)}
        on.focus={@focused = position}
        on.pointerdown={@held = cell}
        on.pointerenter={@draft.aim =
          (@held else @draft.anchor).map(first => Line { first, last: cell })}
        on.pointerup={let_go(cell)}
        on.keydown.left.prevent={move_focus(cell, -1, 0)}
        on.keydown.right.prevent={move_focus(cell, 1, 0)}
        on.keydown.up.prevent={move_focus(cell, 0, -1)}
        on.keydown.down.prevent={move_focus(cell, 0, 1)}
      ></button>
    }
  </div>
}
