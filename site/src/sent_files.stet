// The files of landings that have been sent from this tab, and what became of them. That outlasts
// the upload screen, since an officer may move on before the answer comes. Signing out, or in as
// someone else, loads the page afresh, which forgets it.
import router
import uploads
import widgets/toasts
import ../../src/upload { Outcome }

// `turned_away` is for a file whose rows weren't read, as when it has the wrong headings.
pub type Answer = read(Outcome) | turned_away(reason: Text)

pub data Report { file_name: Text, answer: Answer }

// Those of the latest files.
pub var reports: List<Report> = []

// A file that wasn't saved, or may not have been, until the officer dismisses it.
data Warning { key file: File, is_certain: Bool }

var warnings: List<Warning> = []

// What was said of the last files goes first, so that it isn't taken to be about these.
pub fn send_all(files: List<File>) {
  @reports = []
  @warnings.retain(it => not files.any(file => Files.name(file) == Files.name(it.file)))
  for entry in copy uploads.queue {
    if entry.stage is :failed(..) { uploads.cancel(entry.id) }
  }

  for file in files { send(file) }
}

action send(file: File) {
  overlap if running

  answer = await uploads.send(file, () => await try_once(file)) else return
  @reports.push(Report { file_name: Files.name(file), answer })
}

// A failure stays in `uploads.queue`, from where the officer can have this run again.
fn try_once(file: File) -> Answer {
  @warnings.retain(it => it.file != file)
  outcome = await Server.upload.send(file) catch error {
    @warnings.push(Warning { file, is_certain: error.kind is not :uncertain | :failed })
    if error.kind is :invalid { return :turned_away(error.message) }
    fail error
  }

  if outcome is :refused(_) { @warnings.push(Warning { file, is_certain: true }) }
  :read(outcome)
}

// Has a toast for each warning, on every screen but the one that has the reports.
pub view UploadWarnings() {
  if router.segments() != ["fleet", "upload"] {
    for warning in @warnings { <WarningToast warning={warning}/> }
  }
}

view WarningToast(warning: Warning) {
  task show {
    name = Files.name(warning.file)
    text: Text = if warning.is_certain {
      "Nothing of {name} was saved."
    } else {
      "{name} may not have been saved."
    }

    if await toasts.show_with_button(text, "Go to uploads", kind: :error, duration: 0s) {
      router.push("/fleet/upload")
    }

    @warnings.retain(it => it.file != warning.file)
  }
}
