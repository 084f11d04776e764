// A field that shows a trait's answers as chips, and has a list of others to pick from. It's like
// a MultiSelect, but nothing in its list is active until an arrow is pressed, so that Enter can
// mean the text as it stands.
import widgets/combobox

import ../rules/notation
import ../rules/traits { Answer }

// `on.enter` hears an Enter that picks nothing. The caller empties `text` once it has used it.
pub view AnswerPicker(
  id: HtmlName,
  label: Str,
  placeholder: Str,
  edit text: Text,
  chosen: [Answer],
  options: [Answer],
  no_options: Str,
  on.change: List<Answer>,
  on.enter,
  on.leave,
) {
  live unchosen = options.filter(answer => not chosen.has(answer))
  live list = combobox.choices(@unchosen, on.pick: pick(value))

  fn pick(answer: Answer) {
    @text = ""
    on.change(chosen + [answer])
  }

  fn remove(answer: Answer) {
    on.change(chosen.filter(other => other != answer))
    Window.focus(id)
  }

  // The field comes after the last chip.
  fn focus_chip(at: Int) {
    Window.focus(if at < chosen.size { "{id}-chip-{at}" } else { id })
  }

  fn press(event: KeyEvent) {
    if @list.press(event) { return }
    if event.key == "Enter" {
      on.enter()
      if @text.is_empty() { @list.close() }
    } else if @text.is_empty() and chosen.last() is some(last) {
      if event.key == "Backspace" and not event.repeat { remove(last) }
      if event.key == "ArrowLeft" { focus_chip(chosen.size - 1) }
    }
  }

  fn press_on_chip(event: KeyEvent, at: Int) {
    match event.key {
      "ArrowLeft" => focus_chip(max(at - 1, 0))
      "ArrowRight" => focus_chip(at + 1)
      "Backspace" | "Delete" => remove(chosen[at])
      else => return
    }

    event.prevent_default()
  }

  <div class="multi-select">
    for at, answer in chosen key notation.label(answer) {
      // A press here leaves the focus in the field, whose text would otherwise move the chips.
      <span class="chip">
        <span>{notation.label(answer)}</span>
        <button
          id="{id}-chip-{at}"
          class="chip-remove"
          tabindex="-1"
          aria-label="Remove: {notation.label(answer)}"
          on.mousedown={event.prevent_default()}
          on.click={remove(answer)}
          on.keydown={press_on_chip(event, at)}
        >
          "×"
        </button>
      </span>
    }
    <input
      id={id}
      role="combobox"
      autocomplete="off"
      placeholder={placeholder}
      aria-label={label}
      aria-autocomplete="list"
      aria-controls={@list.id}
      aria-expanded={@list.is_showing}
      aria-activedescendant={@list.active_id}
      value={edit @text}
      on.input={@list.start_over()}
      on.click={@list.open()}
      on.keydown={press(event)}
      on.blur={
        @list.close()
        on.leave()
      }
    />
    <combobox.Listbox list={@list} no_options={if @text.is_blank() { "" } else { no_options }}>
      view row(answer) { {notation.label(answer)} }
    </combobox.Listbox>
    <span class="sr-only" role="status">{notation.describe(chosen)}</span>
  </div>
}
