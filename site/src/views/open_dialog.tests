import test_tabs { BrowserTab, css, open_tab }
import ./pages { headings, open_with_session }

with test_tabs

type Form = assignment | appointment | session | study_hours

// Opens a form on something that's already saved, and types one of two different changes.
fn begin_change(tab: BrowserTab, form: Form, choice: Int) {
  match form {
    :assignment => {
      tab.click("Edit Essay")
      tab.type(["Estimate, minutes", "Done off the calendar, minutes"][choice], "45")
    }
    :appointment => {
      tab.click("Lecture, today, 10am–12pm")
      tab.type(["From", "Until"][choice], "11:00")
    }
    :session => {
      tab.press_in(css(".session"), "enter")
      tab.click("Reschedule")
      tab.type(["Length, hours", "Length, minutes"][choice], "2")
    }
    :study_hours => {
      tab.click("Study hours")
      tab.click(["Sat", "Sun"][choice])
    }
  }
}

test "of two forms that are open at once, the second is saved only if it spares the first" {
  set_time_limit(120s)
  (form, other_form) = (each(Form.all), each(Form.all))
  tab = open_with_session()
  other = open_tab("/")
  begin_change(tab, form, 0)
  begin_change(other, other_form, 1)
  other.click("Save")
  expect other.count(css("dialog")) == 0

  saved_first = other.stored(:local, "planner")
  tab.click("Save")
  is_refused = form == other_form
  expect (tab.stored(:local, "planner") == saved_first) == is_refused
  expect tab.is_visible(css("dialog .alert")) == is_refused
}

// Opens a dialog about what a form changes. For a session, that may be the one that marks it.
fn open_dialog(tab: BrowserTab, form: Form, is_marking: Bool) {
  if not is_marking { return begin_change(tab, form, 0) }
  tab.press_in(css(".session"), "enter")
  tab.type("Or the minutes you worked", "30")
}

test "no button in a dialog changes anything, once another tab has changed what it's about" {
  set_time_limit(120s)
  (form, is_marking) = each(Form.all.map(it => (it, false)) + [(Form.session, true)])
  tab = open_with_session()
  other = open_tab("/")
  open_dialog(tab, form, is_marking)
  for button in tab.texts(css("dialog button")) {
    begin_change(other, form, 1)
    other.click("Save")
    saved = other.stored(:local, "planner")
    tab.press_in(button, "enter")
    expect tab.stored(:local, "planner") == saved

    tab.press("escape")
    other.click("Undo")
    open_dialog(tab, form, is_marking)
  }
}

test "a form doesn't undo a limit that another tab has set" {
  set_time_limit(120s)
  forms = [
    ("Study hours", "Limit for Tue, hours"),
    ("Tue 2, set its limit", "Limit, hours"),
    ("Wed 3, set its limit", "Limit, hours"),
  ]
  (mine, theirs) = (each(0, 1), each(0, 1, 2))
  tab = open_with_session()
  other = open_tab("/")
  tab.click(forms[mine].0)
  tab.type(forms[mine].1, "4")
  other.click(forms[theirs].0)
  other.type(forms[theirs].1, "5")
  other.click("Save")
  tab.click("Save")
  expect tab.is_visible(css("dialog .alert")) == (mine == theirs)
  expect headings(other)[1..3] == match (mine, theirs) {
    (_, 2) => ["0m of 4h", "0m of 5h"]
    (1, 0) => ["0m of 4h", "9h open"]
    else => ["0m of 5h", "9h open"]
  }
}
