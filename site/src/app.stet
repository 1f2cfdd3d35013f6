import site
import widgets/dialog
import widgets/toasts
import widgets/tooltips
import ./desk
import ./views/claims { Claims }
import ./views/experience { Experience }
import ./views/overview { Overview }
import ./views/pins { Pins }
import ./views/requirements { Requirements }
import ./views/sheet { Sheet }
import ./views/toolbar { Toolbar }

// What's shown depends on the browser's storage and on today's date, so it can't be drawn ahead.
const config = site.Config { base: "./", render: :in_browser }

// Undo doesn't bring back a whole statement or an employer, so the page always asks first.
claim before desk.delete(_) { dialog.confirm returned true }
claim before desk.delete_employer(_) { dialog.confirm returned true }

view Page() {
  <div class="page">
    <Toolbar/>
    <main>
      <Overview/>
      <div on.keydown={handle_undo_keys(event)}><Sheet/></div>
      <Requirements/>
      <aside><Pins/><Claims/><Experience/></aside>
    </main>
    <dialog.ConfirmDialog/>
    <toasts.ToastList/>
    <tooltips.Tooltips/>
  </div>
}

// The browser's own undo knows only one field, and would be lost after a split or a join.
fn handle_undo_keys(key: KeyEvent) {
  if key.alt or not (key.ctrl or key.meta) { return }
  match key.key.lower_ascii() {
    "z" if not key.shift => desk.undo()
    "z" | "y" => desk.redo()
    else => return
  }

  key.prevent_default()
}
