// Draws whichever dialog is open.
import widgets/dialog { Dialog }
import ../state/dialogs
import ./marks { SessionDetails }

pub view OpenDialog() {
  subject = dialogs.subject else return

  <Dialog aria-labelledby="dialog-title" on.close={dialogs.close()}>
    match subject {
      :session(id) => <SessionDetails id={id}/>
    }
  </Dialog>
}
