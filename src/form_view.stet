// The dialogs in which the book is filled in.
import extra/term_ui as ui
import ./app { App }
import ./book { Book, Sight }
import ./forms { Field, Form, KnownPointForm, ReadingForm }
import ./lengths { meters }
import ./styles

pub fn show(edit app: App) {
  title = title_of(app.dialog?.form else return)
  ui.dialog("form", title, width: :fixed(60), () => {
    edit dialog = app.dialog else return
    is_done = match edit dialog.form {
      :reading(form) => reading_fields(edit form, app.survey.book)
      :known_point(form) => known_point_fields(edit form, app.survey.book)
      :tolerance(typed) => input(:tolerance, edit typed, hint: "now {app.survey.book.tolerance}")
    }

    if dialog.complaint is some(complaint) { ui.text(complaint.message, style: styles.alarm) }
    ui.label("Enter next or done   Tab move   Esc cancel", style: styles.muted)
    if is_done {
      app.submit()
      if app.dialog?.complaint is some(complaint) { ui.focus(complaint.field.name) }
    }

    if ui.is_pressed(:escape) { app.dialog = none }
  })
}

fn title_of(form: Form) -> Text {
  match form {
    :reading(reading) if reading.is_new => "New {reading.sight}, row {reading.row + 1}"
    :reading(reading) => "Change row {reading.row + 1}"
    :known_point(_) => "Known points"
    :tolerance(_) => "The team's tolerance"
  }
}

// Returns true at Enter in the last field.
fn reading_fields(edit form: ReadingForm, book: Book) -> Bool {
  if pick_sight(edit form.sight) { ui.focus(Field.point.name) }

  ui.autofocus(Field.point.name)
  if input(:point, edit form.point, hint: form.suggested_point(book) else "") {
    ui.focus(Field.staff.name)
  }

  if input(:staff, edit form.staff, hint: "") { ui.focus(Field.distance.name) }
  is_entered = input(:distance, edit form.distance, hint: "along a channel, if it's on the bed")
  if forms.is_blank(form.distance) { return is_entered }

  if is_entered { ui.focus(Field.channel.name) }
  input(:channel, edit form.channel, hint: form.suggested_channel(book) else "")
}

// Returns true at Enter or a click. `ui.tabs` wouldn't tell of a click on the kind that's picked.
fn pick_sight(edit picked: Sight) -> Bool {
  var is_done = false
  ui.control(Field.sight.name, has_focus => {
    highlight = if has_focus { ui.theme().selection } else { ui.theme().inactive_selection }
    ui.row(
      gap: 1,
      () => for sight in Sight.all {
        ui.row(() => {
          ui.label(" {sight.name} ", style: if sight == picked { highlight } else { styles.plain })
          if ui.is_clicked() { (picked, is_done) = (sight, true) }
        })
      },
    )

    if ui.is_pressed(:left) { picked = Sight.all.get(Int(picked) - 1) else picked }
    if ui.is_pressed(:right) { picked = Sight.all.get(Int(picked) + 1) else picked }
    if ui.is_pressed(:enter) { is_done = true }
    if ui.is_clicked() { is_done = true }
  })

  is_done
}

// Returns true at Enter in the last field.
fn known_point_fields(edit form: KnownPointForm, book: Book) -> Bool {
  known = known_points(book)
  if not known.is_empty() {
    ui.scroll_list(
      "known",
      known.size,
      takes_focus: false,
      height: :at_most(8),
      row => ui.label(known[row]),
    )
    ui.separator()
  }

  if input(:point, edit form.point, hint: "a new name, or a known one to change") {
    ui.focus(Field.height.name)
  }

  input(:height, edit form.height, hint: "blank removes a known point")
}

pub fn known_points(book: Book) -> List<Text> {
  book.known_heights.map((point, height) => "{point} {meters(height)}").sorted()
}

// Returns true at Enter.
fn input(field: Field, edit typed: Text, hint: Str) -> Bool {
  var is_entered = false
  ui.row(gap: 1, () => {
    title = if field.unit.is_empty() { copy field.title } else { "{field.title} ({field.unit})" }
    ui.label(
      title,
      style: if ui.has_focus(field.name) { styles.strong } else { styles.plain },
      width: :fixed(14),
    )
    is_entered = ui.text_input(field.name, edit typed, placeholder: hint)
  })

  is_entered
}
