// The pieces that forms are made of.
import widgets/dialog

// An input and its label. If what's typed is refused, Stet puts the reason after the label, inside
// the div.
pub view Field(label: Str, ...input) {<div><label>{label} <input .../></label></div>}

pub view LongField(label: Str, ...textarea) {
  <div><label>{label} <textarea ...></textarea></label></div>
}

pub view FormDialog(title: Str, subject: Str = "", on.close, children: view()) {
  <dialog.Dialog class="form-dialog" aria-label="{title} {subject}" on.close={on.close()}>
    <hgroup>
      <h2>{title}</h2>
      if not subject.is_empty() { <p>{subject}</p> }
    </hgroup>
    children()
  </dialog.Dialog>
}

pub view FormButtons(submit: Str, is_disabled: Bool = false, on.cancel) {
  <footer>
    <button type="button" on.click={on.cancel()}>"Cancel"</button>
    <button class="primary" disabled={is_disabled}>{submit}</button>
  </footer>
}
