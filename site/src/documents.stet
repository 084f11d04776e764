// Opening and downloading a matrix as a CSV file, and starting another.
import browser
import widgets/dialog
import widgets/toasts

import ./rules/spreadsheet
import ./rules/study { Study }
import ./workbench

pub fn download() {
  Files.download(File([spreadsheet.write(workbench.matrix)], "{workbench.title}.csv"))
}

pub action open(file: File) {
  skip if running

  name = Files.name(file)
  text = await Files.read_text(file)
    else return refuse(name, "It isn't UTF-8 text. Save it as “CSV UTF-8”.")
  matrix = spreadsheet.read(text) catch refusal { return refuse(name, refusal.reason) }

  var next = Study { matrix }
  next.retitle(name.cut_last('.').0)
  await replace_with(next)
}

pub action start_blank() {
  skip if running

  await replace_with(Study {})
}

pub action load_sample() {
  skip if running

  await replace_with(workbench.sample_study)
}

fn refuse(name: Str, reason: Str) {
  toasts.show("{name} couldn't be opened. {reason}", kind: :error, duration: 0s)
}

// Undo doesn't outlast a reload, so this asks before it puts away a curator's own work.
fn replace_with(next: Study) {
  is_own_work =
    workbench.matrix != workbench.sample_study.matrix and workbench.matrix != Study {}.matrix
  if is_own_work {
    detail = "This browser keeps one matrix at a time. To keep this one, download it first."
    if not await dialog.confirm(
      "Replace “{workbench.title}”?",
      detail,
      accept: "Replace",
      is_destructive: true,
    ) {
      return
    }
  }

  workbench.change(it => it = copy next)
}
