import icons { Icon }
import ../desk
import ./shelf { NewButton, ShelfMenu }

pub view Toolbar() {
  <header class="toolbar">
    <h1>
      <Icon name={icons.chart_no_axes_gantt}/><span>"Career Story " <em>"Without Gaps"</em></span>
    </h1>
    <div class="tools">
      <button
        class="ghost icon"
        aria-label="Undo"
        data-tip="Undo"
        disabled={not desk.can_undo}
        on.click={desk.undo()}
      >
        <Icon name={icons.undo_2}/>
      </button>
      <button
        class="ghost icon"
        aria-label="Redo"
        data-tip="Redo"
        disabled={not desk.can_redo}
        on.click={desk.redo()}
      >
        <Icon name={icons.redo_2}/>
      </button>
      <ShelfMenu/>
      <NewButton/>
    </div>
  </header>
}
