// What the forms in dialogs share.
import widgets/dialog
import ../../share/miles { Span }
import ./layout { Field }

// A dialog that has one form, which ends with Cancel and the button that `submit` names. The other
// attributes, such as `on.submit` and `edits`, are the form's.
pub view FormDialog(label: Str, submit: Str, on.close, children: view(), ...form) {
  <dialog.Dialog aria-label={label} on.close={on.close()}>
    <form ...>
      children()
      <footer>
        <button type="button" on.click={on.close()}>"Cancel"</button>
        <button class="primary">{submit}</button>
      </footer>
    </form>
  </dialog.Dialog>
}

// The fields `start` and `end`, which begin as a span's readings.
pub view ReadingFields(span: Span) {
  <div class="pair">
    <Field label="Start reading" name="start" inputmode="numeric" value={span.start} required/>
    <Field label="End reading" name="end" inputmode="numeric" value={span.end} required/>
  </div>
}

pub view ReasonField(hint: Str) {
  <Field label="Reason" name="reason" placeholder={hint} autocomplete="off" required autofocus/>
}
