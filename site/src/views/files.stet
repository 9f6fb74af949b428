// Taking the planner out of this browser, and bringing it back.
import browser
import json
import uploads
import ../rules/calendar_file
import ../rules/planner { Backup }
import ../state/clock
import ../state/commands
import ../state/dialogs
import ../state/store

pub view FileCommands() {
  var was_refused = false

  action restore(file: File) {
    skip if running

    if await Files.read_text(file) is some(text) and Backup.read(text, clock.now) is some(backup) {
      commands.restore(backup)
      dialogs.close()
    } else {
      @was_refused = true
    }
  }

  <div class="stack">
    <hgroup>
      <h2 id="dialog-title">"Export and backup"</h2>
      <p>"Your planner is kept only in this browser."</p>
    </hgroup>
    <button on.click={export_sessions()}>"Download sessions for your calendar"</button>
    <button on.click={export_backup()}>"Download a backup"</button>
    <uploads.FileButton multiple={false} on.files={for file in value { restore(file) }}>
      "Replace everything with a backup"
    </uploads.FileButton>
    if @was_refused {
      <p class="alert danger" role="alert">"That isn't a backup of this planner."</p>
    }
    <footer><button on.click={dialogs.close()}>"Close"</button></footer>
  </div>
}

fn export_sessions() {
  text = calendar_file.write(store.planner, clock.now, Clock.now().ms() / 1m.ms())
  Files.download(File([text], "free-hours.ics", type: "text/calendar"))
}

fn export_backup() {
  Files.download(File([json.encode(store.planner)], "free-hours.json"))
}
