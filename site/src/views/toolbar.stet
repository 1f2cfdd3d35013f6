import icons { Icon }
import widgets/toasts
import ../desk
import ./help { Help }
import ./shelf { NewButton, ShelfMenu }

pub view Toolbar() {
  var shows_help = false

  <header class="toolbar screen-only">
    <h1>
      <Icon name={icons.chart_no_axes_gantt}/><span>"Career Story " <em>"Without Gaps"</em></span>
    </h1>
    <p>"Checks the dates in a nurse's work history, before an employer does."</p>
    <div class="tools">
      <Tool label="Undo" disabled={not desk.can_undo} on.click={desk.undo()}>
        <Icon name={icons.undo_2}/>
      </Tool>
      <Tool label="Redo" disabled={not desk.can_redo} on.click={desk.redo()}>
        <Icon name={icons.redo_2}/>
      </Tool>
      <Tool label="Copy the statement" on.click={copy_statement()}>
        <Icon name={icons.clipboard_copy}/>
      </Tool>
      <Tool label="Print with the checks" on.click={Window.print()}>
        <Icon name={icons.printer}/>
      </Tool>
      <Tool label="How it counts" on.click={@shows_help = true}><Icon name={icons.info}/></Tool>
      <ShelfMenu/>
      <NewButton/>
    </div>
  </header>
  if @shows_help { <Help on.close={@shows_help = false}/> }
}

view Tool(label: Str, children: view(), ...button) {
  <button class="ghost icon" aria-label={label} data-tip={label} ...>children()</button>
}

action copy_statement() {
  skip if running

  if await Clipboard.write(desk.open.text()) {
    toasts.show("The statement was copied as plain text.", kind: :success)
  } else {
    toasts.show("This browser wouldn't copy it.", kind: :error)
  }
}
