// An agency looks after many nurses, so the page keeps a statement for each.
import icons { Icon }
import widgets/dialog
import widgets/menus { Menu, MenuItem, RadioItem }
import ../desk

pub view ShelfMenu() {
  <Menu class="ghost" aria-label="Statements">
    view label() {
      <Icon name={icons.users}/><span class="wide-only">"Statements"</span>
    }
    for statement in desk.statements {
      <RadioItem checked={statement.id == desk.open.id} on.click={desk.switch_to(statement.id)}>
        {statement.title()}
      </RadioItem>
    }
    <hr/>
    <MenuItem on.click={desk.create_example()}>"Open a fresh example"</MenuItem>
    <MenuItem on.click={ask_to_delete(desk.open.id, desk.open.title())}>
      "Delete this statement…"
    </MenuItem>
  </Menu>
}

pub view NewButton() {
  fn begin() {
    desk.create()
    Window.focus("name")
  }

  <button class="primary" aria-label="New statement" on.click={begin()}>
    <Icon name={icons.plus}/><span>"New" <span class="wide-only">" statement"</span></span>
  </button>
}

action ask_to_delete(id: Int, title: Text) {
  skip if running

  is_sure = await dialog.confirm(
    "Delete “{title}”?",
    detail: "This can't be undone.",
    accept: "Delete",
    is_destructive: true,
  )
  if is_sure { desk.delete(id) }
}
