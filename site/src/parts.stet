// Small views that several screens share.
import icons { Icon }
import time { Date }
import zone
import widgets/dialog
import widgets/menus

// An input and its label. If what's typed is refused, Stet puts the reason after the label, inside
// the div.
pub view Field(label: Str, ...input) {<div><label>{label} <input .../></label></div>}

// A reason that only some choices call for. It's hidden and not removed, so that it keeps what was
// typed while the form's other fields are edited.
pub view ReasonField(label: Str, is_needed: Bool, placeholder: Str? = none) {
  <div hidden={not is_needed}>
    <Field label={label} name="reason" placeholder={placeholder} required disabled={not is_needed}/>
  </div>
}

pub view TitledDialog(title: Str, on.close, children: view(), ...dialog) {
  <dialog.AlertDialog aria-label={title} on.close={on.close()} ...>
    <h2>{title}</h2>
    children()
  </dialog.AlertDialog>
}

// The buttons at the end of a dialog's form.
pub view FormButtons(accept: Str = "Save", is_disabled: Bool = false, on.cancel) {
  <footer>
    <button type="button" on.click={on.cancel()}>"Cancel"</button>
    <button class="primary" disabled={is_disabled}>{accept}</button>
  </footer>
}

// The "…" button that holds the rarer things to do with `name`.
pub view MoreMenu(name: Str, children: view()) {
  <menus.Menu class="ghost icon small" aria-label="Manage {name}">
    view label() { <Icon name={icons.ellipsis}/> }
    children()
  </menus.Menu>
}

// A leaf from a desk calendar. The date is always given in words beside it too.
pub view DateTile(day: Date) {
  <div class="date-tile" aria-hidden="true">
    <small>{zone.format("%b", day.start_of_day())}</small>
    <b>"{day.day}"</b>
  </div>
}
