// The forms for asking to amend a closed month, and for declining.
import widgets/toasts
import ../../share/amendment_line { AmendmentLine }
import ../../share/miles { Span }
import ../../share/trip { Usage }
import ../../share/words { span_text }
import ../../src/amendments
import ../../src/review
import ./form_parts { FormDialog, ReadingFields, ReasonField }

pub view TakeoverDialog(write_off_id: Text, span: Span, on.close) {
  <FormDialog
    label="Take over written-off miles"
    submit="Ask the clerk"
    on.submit={
      // allow(unchecked-edit): This only adds an amendment, and the readings are a suggestion.
      _ = await Server.amendments.take_over(write_off_id, form)
      toasts.show("Your request is with the clerk.", kind: :success)
      on.close()
    }
    on.close={on.close()}
  >
    <hgroup>
      <h2>"Take over {span_text(span)}"</h2>
      <p>"If you drove only part of it, change the readings."</p>
    </hgroup>
    <ReadingFields span={span}/>
    <label>
      "Use"
      <select name="usage">
        for usage in Usage.all { <option value={usage}>{usage.label}</option> }
      </select>
    </label>
    <ReasonField hint="Only you and the clerks can read it"/>
  </FormDialog>
}

// `id` is a trip's or a takeover's. There's no button if `to` is none.
pub view SwitchButton(id: Text, span: Span, to: Usage?) {
  // An open form keeps the use that it was opened for.
  var asking_for: Usage? = none

  if to is some(usage) {
    <button
      class="small"
      aria-label="Switch {span_text(span)} to {usage.name}"
      on.click={@asking_for = usage}
    >
      "Switch to {usage.name}"
    </button>
  }
  if @asking_for is some(usage) {
    <SwitchDialog id={id} span={span} usage={usage} on.close={@asking_for = none}/>
  }
}

view SwitchDialog(id: Text, span: Span, usage: Usage, on.close) {
  <FormDialog
    label="Switch miles"
    submit="Ask the clerk"
    on.submit={
      _ = await Server.amendments.switch(id, usage, form)
      toasts.show("Your request is with the clerk.", kind: :success)
      on.close()
    }
    on.close={on.close()}
  >
    <hgroup>
      <h2>"Switch {span_text(span)} to {usage.name}"</h2>
      <p>"They count as {usage.other().name} now. Only private miles are charged."</p>
    </hgroup>
    <ReasonField hint="Only you and the clerks can read it"/>
  </FormDialog>
}

pub view DeclineDialog(line: AmendmentLine, on.close) {
  <FormDialog
    label="Decline a request"
    submit="Decline the request"
    on.submit={
      await Server.review.decline(line.id, form)
      on.close()
    }
    on.close={on.close()}
  >
    <hgroup>
      <h2>"Decline {line.driver}'s request for {span_text(line.span)}"</h2>
      <p>"It can't be undone, but they can ask again."</p>
    </hgroup>
    <ReasonField hint="Only they and the clerks can read it"/>
  </FormDialog>
}
