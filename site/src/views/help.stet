// How to use the page.
import widgets/shortcuts
import ../state/dialogs
import ../state/keys

pub view Help() {
  <div class="stack">
    <h2 id="dialog-title" tabindex="-1" autofocus>"How it works"</h2>
    <p>
      <b>"Drag an assignment into a gap. "</b>
      "On a touch screen, rest your finger on it first. Drag a session to move it, pull its bottom edge to stretch it, or drag it back to the list."
    </p>
    <p>
      <b>"Fill the rest "</b>
      "pencils in what's left, soonest deadline first. It may rearrange its own sessions, but never yours."
    </p>
    <p>
      <b>"Click a session "</b>
      "to say how it went. While one has the focus, the arrow keys move it, Shift with Up or Down stretches it, and Delete removes it."
    </p>
    <p>
      <b>"If a session ran over, "</b>
      "open it once it has ended and type all the minutes you worked, up to 24 hours. The extra comes out of the assignment's unplanned minutes, then its latest penciled sessions, and counts toward that day's limit."
    </p>
    <p>
      <b>"Daily limits "</b>
      "in Study hours say how much work a day can take. Press a day's heading to give that date its own. Filling and your free time keep to them. You can go over by hand, and that day's penciled sessions then go back to the list."
    </p>
    <p><b>"Double-click an empty spot "</b>"to add an appointment there."</p>
    <shortcuts.Sheet commands={keys.all}/>
    <footer><button on.click={dialogs.close()}>"Close"</button></footer>
  </div>
}
