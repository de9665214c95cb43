// The dialog for whichever form is open.
part of view

fn form_dialog(edit state: App) {
  depth = state.forms.size
  if depth == 0 { return }

  edit form = state.forms[depth - 1]
  var is_submitted = false, is_canceled = false
  ui.dialog("form {depth}", form.title, width: :fixed(68), () => ui.column(padding: (1, 0), () => {
    ui.autofocus("field {form.start}")
    last = form.fields.size - 1
    for index in 0..=last {
      if form_field(index, edit form.fields[index]) {
        if index == last { is_submitted = true } else { ui.focus("field {index + 1}") }
      }
    }

    if form.reminder is some(text) { ui.text(text, style: attention) }
    ui.text(form.error, style: bad)
    ui.label(
      if last == 0 {
        "Enter saves, Esc cancels"
      } else {
        "Enter goes on and then saves, Esc cancels"
      },
      style: muted,
    )
    if ui.is_pressed(:escape) { is_canceled = true }
  }))

  if is_canceled { _ = state.forms.pop() }
  if is_submitted and state.submit_form() is some(wrong) { ui.focus("field {wrong}") }
}

// Returns true when Enter is pressed in it.
fn form_field(index: Size, edit field: Field) -> Bool {
  var is_entered = false
  ui.row(gap: 1, () => {
    ui.label(field.question.label, style: strong, width: :fixed(20))
    is_entered =
      ui.text_input("field {index}", edit field.text, placeholder: field.hint, max_rows: 6)
  })

  is_entered
}
