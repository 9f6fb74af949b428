// Pieces that the forms share.
import ../rules/drafts { LengthDraft, LimitDraft }
import ../state/dialogs

pub view LengthField(label: Str, edit length: LengthDraft) {
  <fieldset>
    <legend>{label}</legend>
    <div class="length">
      <div class="input">
        <input inputmode="numeric" aria-label="{label}, hours" value={edit @length.hours}/>
        <span>"h"</span>
      </div>
      <div class="input">
        <input inputmode="numeric" aria-label="{label}, minutes" value={edit @length.minutes}/>
        <span>"m"</span>
      </div>
    </div>
  </fieldset>
}

pub view LimitField(label: Str, edit limit: LimitDraft, ...div) {
  <div class="length" ...>
    <div class="input">
      <input inputmode="numeric" aria-label="{label}, hours" value={edit @limit.hours}/>
      <span>"h"</span>
    </div>
    <div class="input">
      <input inputmode="numeric" aria-label="{label}, minutes" value={edit @limit.minutes}/>
      <span>"m"</span>
    </div>
  </div>
}

// Why the open dialog's change was refused.
pub view Problem() {
  if dialogs.problem is some(message) { <p class="alert danger" role="alert">{message}</p> }
}

// The end of a form: why it wasn't saved, any buttons of its own, and Cancel and Save.
pub view FormEnd(children: view()) {
  <Problem/>
  <footer>
    children()
    <button type="button" on.click={dialogs.close()}>"Cancel"</button>
    <button class="primary">"Save"</button>
  </footer>
}
