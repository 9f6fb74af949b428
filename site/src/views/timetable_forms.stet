// Editing appointments, study hours and daily limits.
import ../rules/drafts {
  AppointmentDraft, DateChoice, DateLimitDraft, HoursDraft, LimitDraft, StudyDayDraft,
}
import ../rules/spans { day_of, weekday_of }
import ../rules/timetable { Appointment }
import ../state/clock
import ../state/commands
import ../state/dialogs
import ../state/store
import ../wording
import ./fields { FormEnd, LimitField }

// `start` is where on the calendar the form was opened.
pub view AppointmentForm(existing: Appointment?, start: Int) {
  var draft = first_draft(existing, start)

  fn save() {
    dialogs.submit(() => commands.replace_appointment(existing, @draft.read(clock.now)))
  }

  fn delete() {
    dialogs.submit(() => commands.replace_appointment(existing, none))
  }

  <form on.submit={save()}>
    <h2 id="dialog-title">
      if existing is none { "New appointment" } else { "Edit appointment" }
    </h2>
    <label>"Title" <input autofocus maxlength="80" value={edit @draft.title}/></label>
    <div class="pair">
      <label>"From" <input type="time" value={edit @draft.hours.start}/></label>
      <label>"Until" <input type="time" value={edit @draft.hours.end}/></label>
    </div>
    <label>
      <input type="checkbox" role="switch" checked={edit @draft.is_weekly}/>"Every week"
    </label>
    if @draft.is_weekly {
      <div class="weekdays" role="group" aria-label="Days of the week">
        for weekday in 0..7 {
          <label>
            <input type="checkbox" checked={edit @draft.is_on[weekday]}/>
            {wording.weekday_name(weekday)}
          </label>
        }
      </div>
    } else {
      <label>"Date" <input type="date" value={edit @draft.date}/></label>
    }
    <FormEnd>
      if existing is some(appointment) {
        <button type="button" class="ghost apart" on.click={delete()}>
          if appointment.repeat is :weekly(_) { "Delete every week" } else { "Delete" }
        </button>
      }
    </FormEnd>
  </form>
}

fn first_draft(existing: Appointment?, start: Int) -> AppointmentDraft {
  AppointmentDraft.from(existing else return AppointmentDraft(start), day_of(start))
}

pub view StudyHoursForm() {
  var days = store.planner.timetable.study_hours.map(hours => StudyDayDraft.from(hours))
  var limits = store.planner.timetable.weekday_limits.map(limit => LimitDraft.from(limit))

  fn save() {
    dialogs.submit(() => {
      commands.set_study_hours(drafts.read_study_hours(@days), drafts.read_weekday_limits(@limits))
    })
  }

  <form on.submit={save()}>
    <hgroup>
      <h2 id="dialog-title">"Study hours"</h2>
      <p>"Your free time is these hours, less your appointments, up to any daily limit."</p>
    </hgroup>
    <div class="study-days">
      for weekday in 0..7 {
        <StudyDay name={wording.weekday_name(weekday)} day={edit @days[weekday]}/>
      }
    </div>
    <WeekdayLimits limits={edit @limits}/>
    <FormEnd></FormEnd>
  </form>
}

view WeekdayLimits(edit limits: List<LimitDraft>) {
  var every_day = shared_by(@limits)

  <fieldset>
    <legend>"Daily limits"</legend>
    <small class="muted">"The most work that a day can take. Blank means no limit."</small>
    <div class="limits">
      <div>
        <b>"Every day"</b>
        <LimitField
          label="Limit for every day"
          limit={edit @every_day}
          on.input={@limits.fill(@every_day)}
        />
      </div>
      for weekday in 0..7 {
        name = wording.weekday_name(weekday)
        <div>
          <span>{name}</span>
          <LimitField
            label="Limit for {name}"
            limit={edit @limits[weekday]}
            on.input={@every_day = shared_by(@limits)}
          />
        </div>
      }
    </div>
  </fieldset>
}

// This is blank unless all seven are alike.
fn shared_by(limits: [LimitDraft]) -> LimitDraft {
  if limits.all(it => it == limits[0]) { limits[0] } else { LimitDraft {} }
}

view StudyDay(name: Str, edit day: StudyDayDraft) {
  <label><input type="checkbox" checked={edit @day.is_on}/>{name}</label>
  <input
    type="time"
    aria-label="{name}, from"
    disabled={not @day.is_on}
    value={edit @day.hours.start}
  />
  <input
    type="time"
    aria-label="{name}, until"
    disabled={not @day.is_on}
    value={edit @day.hours.end}
  />
}

pub view DateLimitForm(day: Int) {
  var draft = DateLimitDraft.from(store.planner.timetable.date_limits.get(day))

  weekday = wording.weekday_name(weekday_of(day), short: false)
  usual = store.planner.timetable.weekday_limits[weekday_of(day)].map(it => wording.length(it))

  <form on.submit={dialogs.submit(() => commands.set_date_limit(day, @draft.read()))}>
    <hgroup>
      <h2 id="dialog-title">"Limit for {wording.day_name(day, clock.today)}"</h2>
      <p>"The most work that this one date can take."</p>
    </hgroup>
    <div class="stack" role="radiogroup" aria-labelledby="dialog-title">
      for choice in DateChoice.all {
        <label>
          <input
            type="radio"
            name="choice"
            checked={@draft.choice == choice}
            on.change={@draft.choice = choice}
          />
          match choice {
            :as_weekday => "As on any {weekday} ({usual else "no limit"})"
            :no_limit => "No limit"
            :own_limit => "Its own limit"
          }
        </label>
      }
    </div>
    <LimitField label="Limit" limit={edit @draft.limit} on.input={@draft.choice = :own_limit}/>
    <FormEnd></FormEnd>
  </form>
}
