// Draws whichever dialog is open.
import widgets/dialog { AlertDialog, Dialog }
import ../state/dialogs
import ./assignment_form { AssignmentForm }
import ./files { FileCommands }
import ./help { Help }
import ./marks { SessionDetails }
import ./session_form { SessionForm }
import ./timetable_forms { AppointmentForm, DateLimitForm, StudyHoursForm }

pub view OpenDialog() {
  subject = dialogs.subject else return

  match subject {
    :session(id) => <Panel><SessionDetails id={id}/></Panel>
    :assignment(id) => <FormPanel><AssignmentForm id={id}/></FormPanel>
    :appointment(existing, start) => <FormPanel>
      <AppointmentForm existing={existing} start={start}/>
    </FormPanel>
    :placement(suggested) => <FormPanel><SessionForm suggested={suggested}/></FormPanel>
    :files => <Panel><FileCommands/></Panel>
    :help => <Panel><Help/></Panel>
    :study_hours => <FormPanel><StudyHoursForm/></FormPanel>
    :date_limit(day) => <FormPanel><DateLimitForm day={day}/></FormPanel>
  }
}

view Panel(children: view()) {
  <Dialog aria-labelledby="dialog-title" on.close={dialogs.close()}>children()</Dialog>
}

// A stray click outside a form doesn't close it, which would lose what's been typed.
view FormPanel(children: view()) {
  <AlertDialog aria-labelledby="dialog-title" on.close={dialogs.close()}>children()</AlertDialog>
}
