// The grid's current cell, the block that's selected round it, and what's being typed there.
import extra/data_table/cells { Block, Cell, Move }
import extra/data_table/clipboard_text
import widgets/toasts

import ./rules/features { Feature }
import ./rules/matrix { Group, GroupId }
import ./rules/notation
import ./rules/refusal { Refusal }
import ./rules/study { Content, Entry }
import ./rules/traits { Answer, FeatureId }
import ./workbench

const lines_in_a_page = 10

// It names its cell by ids, so that it's kept in the right one even if the cursor has moved on.
// If it `replaces` the cell's text, the left and right arrows leave the cell, as in a spreadsheet.
pub data Typing { group: GroupId, feature: FeatureId, text: Text, replaces: Bool }

var head = Cell { line: 0, column: 0 }
var tail = Cell { line: 0, column: 0 }

pub var typing: Typing? = none

// Another tab can delete the cell that's being typed in, and its field then goes without a blur.
task drop_orphaned_typing {
  run while @typing is some(typed)
    and (workbench.matrix.group(typed.group) is none
      or workbench.matrix.feature(typed.feature) is none)

  @typing = none
}

live last: Cell? = if workbench.groups.is_empty() or workbench.features.is_empty() {
  none
} else {
  Cell { line: workbench.groups.size - 1, column: workbench.features.size - 1 }
}

pub live cell = @last.map(corner => within(@head, corner))
pub live block = @last.map(corner => Block.between(within(@head, corner), within(@tail, corner)))
pub live group: Group? = @cell.map(at => workbench.groups[at.line])
pub live feature: Feature? = @cell.map(at => workbench.features[at.column])

// Rows and columns can be removed from under the cursor.
fn within(at: Cell, corner: Cell) -> Cell {
  Cell { line: min(at.line, corner.line), column: min(at.column, corner.column) }
}

pub fn id_of(at: Cell) -> HtmlName { "cell-{at.line}-{at.column}" }

pub fn point_at(target: Cell, extend: Bool = false) {
  @head = target
  if not extend { @tail = target }
}

pub fn go_to(target: Cell, extend: Bool = false) {
  point_at(target, extend)
  Window.focus("grid")
  Window.scroll_into_view(id_of(target))
}

pub fn go_to_trait(group_id: GroupId, feature_id: FeatureId) {
  line = workbench.groups.find_where(group => group.id == group_id) else return
  column = workbench.features.find_where(feature => feature.id == feature_id) else return
  go_to(Cell { line, column })
}

fn move(direction: Move, extend: Bool = false) {
  if @cell is some(from) and @last is some(corner) {
    go_to(from.after(direction, corner, lines_in_a_page), extend)
  }
}

// Hears a key while the grid itself has the focus.
pub fn press(event: KeyEvent) {
  is_command = (event.ctrl or event.meta) and not event.alt
  if cells.move_for(event.key, is_command, false) is some(direction) and not event.alt {
    move(direction, extend: event.shift)
  } else if is_command and event.key is "c" | "C" {
    copy_block()
  } else if event.key is "Enter" | "F2" {
    begin_typing()
  } else if event.key is "Delete" | "Backspace" {
    paste("?")
  } else if is_character(event) {
    begin_typing(event.key)
  } else {
    return
  }

  event.prevent_default()
}

// Whether the key is meant as text, and not as a shortcut.
fn is_character(event: KeyEvent) -> Bool {
  if event.key.char_count() != 1 or event.key == " " or event.meta { return false }

  // Windows reports AltGr as Ctrl and Alt.
  if event.ctrl { return event.alt }

  // Option is reported as Alt, but with the character that it makes, such as é.
  not (event.alt and event.key[0] is 'a'..='z' | 'A'..='Z' | '0'..='9')
}

// Hears a key while a cell is being typed in.
pub fn press_in_cell(event: KeyEvent) {
  replaces = @typing?.replaces else return
  direction: Move = match event.key {
    "Enter" => if event.shift { :up } else { :down }
    "Tab" => if event.shift { :back } else { :forward }
    "ArrowUp" => :up
    "ArrowDown" => :down
    "ArrowLeft" if replaces => :back
    "ArrowRight" if replaces => :forward
    "Escape" => return stop_typing()
    else => return
  }

  event.prevent_default()

  // The bar under the grid is already saying what's wrong, and the text stays to be corrected.
  keep_typing() catch _ { return }
  move(direction)
}

pub fn begin_typing(first_key: Str? = none) {
  if @group is some(group) and @feature is some(feature) and @cell is some(at) {
    answers = group.row.answers(feature.id)
    text = if first_key is some(key) {
      Text(key)
    } else if answers.is_empty() {
      ""
    } else {
      notation.write(answers, feature.unit)
    }

    @typing = Typing { group: group.id, feature: feature.id, text, replaces: first_key is not none }
    point_at(at)
    Window.place_caret("cell-field", text)
  }
}

pub fn set_text(text: Str) {
  if edit @typing is some(typed) { typed.text = text }
}

pub fn stop_typing() {
  @typing = none
  Window.focus("grid")
}

// When the focus goes elsewhere, what was typed is kept if it can be.
pub fn leave_cell() {
  keep_typing() catch refusal {
    @typing = none
    toasts.show("The cell wasn't changed. {refusal.reason}", kind: :warning)
  }
}

fn keep_typing() fails Refusal {
  typed = copy (@typing else return)
  column = workbench.matrix.feature(typed.feature) else return
  answers = notation.read_typed(typed.text, column)
  @typing = none
  write([Entry { group: typed.group, feature: typed.feature, content: :answers(answers) }])
}

// Sets the current cell, in place of anything that's being typed there.
pub fn set_answers(answers: [Answer]) {
  at = @cell else return
  if @typing is not none { stop_typing() }
  point_at(at)
  write([entry_at(at.line, at.column, :answers(answers))])
}

action copy_block() {
  restart if running

  area = @block else return
  columns = workbench.features[area.left..area.right + 1]
  texts = workbench.groups[area.top..area.bottom + 1].map(group => {
    columns.map(feature => notation.write(group.row.answers(feature.id), feature.unit))
  })

  if not await Clipboard.write(clipboard_text.write(texts)) {
    toasts.show("This browser wouldn't copy the cells.", kind: :warning)
  }
}

// One value fills the selected block, and several go in from its corner.
pub fn paste(text: Str) {
  area = @block else return
  if text.is_empty() { return }

  lines: List<Size> = List.filled_by(workbench.groups.size - area.top, below => area.top + below)
  room = workbench.features.size - area.left
  (height, width) = (area.bottom - area.top + 1, area.right - area.left + 1)
  pasted = cells.paste(clipboard_text.read(text), lines, room, height, width)
    else return toasts.show(
      "Those cells don't fit here. Add groups or features first.",
      kind: :warning,
    )

  var entries = List<Entry>()
  for line in pasted {
    for across, each_text in line.texts {
      entries.push(entry_at(line.row, area.left + across, :pasted(each_text)))
    }
  }

  write(entries)
}

fn entry_at(line: Int, column: Int, content: Content) -> Entry {
  Entry { group: workbench.groups[line].id, feature: workbench.features[column].id, content }
}

// A misspelling makes a new value, so the curator is told of each one.
fn write(entries: [Entry]) {
  before = copy workbench.features
  workbench.change(it => it.write_cells(entries)) catch refusal {
    return toasts.show("No cell was changed. {refusal.reason}", kind: :warning)
  }

  for at, feature in workbench.features {
    added = feature.values[before[at].values.size..]
    if not added.is_empty() { toasts.show("New in {feature.name}: {added.join(", ")}") }
  }
}
