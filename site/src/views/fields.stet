// Pieces that the forms share.
import ../rules/drafts { LengthDraft, LimitDraft }
import ../state/dialogs

pub view LengthField(label: Str, edit length: LengthDraft) {
  <fieldset>
    <legend>{label}</legend>
    <div class="length">
      <UnitBox label={label} unit={:hours} value={edit @length.hours}/>
      <UnitBox label={label} unit={:minutes} value={edit @length.minutes}/>
    </div>
  </fieldset>
}

pub view LimitField(label: Str, edit limit: LimitDraft, ...div) {
  <div class="length" ...>
    <UnitBox label={label} unit={:hours} value={edit @limit.hours}/>
    <UnitBox label={label} unit={:minutes} value={edit @limit.minutes}/>
  </div>
}

table Unit | symbol: Str {
  hours    | "h"
  minutes  | "m"
}

// A number with its unit. The caller ties it to a value, whose type decides what can be typed: a
// limit takes a minus sign, and a length doesn't.
view UnitBox(label: Str, unit: Unit, ...input) {
  <div class="input">
    <input inputmode="numeric" aria-label="{label}, {unit.name}" .../>
    <span>{unit.symbol}</span>
  </div>
}

// Why the open dialog's change was refused.
pub view Problem() {
  if dialogs.problem is some(message) { <p class="alert danger" role="alert">{message}</p> }
}

// The end of a form: why it wasn't saved, any buttons of its own, and Cancel and Save.
pub view FormEnd(children: view()) {
  <Problem/>
  <footer>
    children()
    <button type="button" on.click={dialogs.close()}>"Cancel"</button>
    <button class="primary">"Save"</button>
  </footer>
}
