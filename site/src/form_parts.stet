// What the forms share.
import editing { Draft }
import widgets/dialog
import ../../share/scales { Level, Scale, levels }

// A click outside doesn't close this, and Escape asks first, so a slip of the hand can't lose a
// long entry.
pub view FormDialog(title: Str, on.close, children: view()) {
  var is_touched = false

  action escape() {
    skip if running

    may_close = not @is_touched
      or await dialog.confirm(
        "Discard what you've entered?",
        accept: "Discard",
        decline: "Keep editing",
        is_destructive: true,
      )
    if may_close { await on.close() }
  }

  <dialog.AlertDialog
    class="form-dialog"
    aria-label={title}
    on.input={@is_touched = true}
    on.close={escape()}
  >
    <h2>{title}</h2>
    children()
  </dialog.AlertDialog>
}

// An input and its label. If what's typed is refused, Stet puts the reason after the label, inside
// the div.
pub view Field(label: Str, ...input) {<div><label>{label} <input .../></label></div>}

pub view LongField(label: Str, ...textarea) {
  <div><label>{label} <textarea ...></textarea></label></div>
}

pub view FormButtons(submit: Str, on.cancel) {
  <footer>
    <button class="primary">{submit}</button>
    <button type="button" on.click={on.cancel()}>"Cancel"</button>
  </footer>
}

// With `below`, only the levels under that one can be chosen.
pub view LevelPicker(
  scale: Scale,
  edit chosen: Draft<Level>,
  label: Str? = none,
  below: Level? = none,
) {
  <fieldset name={scale.name} class="choices">
    <legend>{label else scale.label}</legend>
    for level in levels {
      <label class="choice">
        <input
          type="radio"
          name={scale.name}
          aria-label={scale.named(level)}
          value="{level}"
          checked={edit @chosen}
          disabled={below is some(ceiling) and level >= ceiling}
        />
        <span>{scale.named(level)}<small>{scale.meaning(level)}</small></span>
      </label>
    }
  </fieldset>
}
