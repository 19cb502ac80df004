// Takes the whole register out of the browser, or puts another in its place.
import browser
import icons { Icon }
import locale
import router
import uploads
import widgets/toasts
import ./downloads
import ./notebook { Notebook }
import ./questions
import ./rules/register { Register }

pub fn download() { offer(notebook.as_json()) }

// What's saved but can't be read may still be mended by hand, and opened as a backup.
pub fn download_unreadable() {
  if notebook.saved_text() is some(text) { offer(text) }
}

fn offer(text: Str) {
  today = locale.local_date(Clock.now()).map(day => "-{day}") else ""
  downloads.offer(text, "marked-bees{today}.json")
}

pub view OpenButton() {
  <uploads.FileButton
    accept=".json,application/json"
    multiple={false}
    on.files={for file in value { open_backup(file) }}
  >
    <Icon name={icons.upload}/>"Open a backup"
  </uploads.FileButton>
}

action open_backup(file: File) {
  skip if running

  text = await Files.read_text(file) else ""
  backup = notebook.from_json(text) else return toasts.show(
    "That file isn't a backup, or it breaks the register's rules. Nothing has changed.",
    kind: :error,
  )

  detail = "The backup has {contents(backup.lab)}. It takes the place of {what_is_here()}."
  if await ask_to_replace(backup, "Open this backup?", detail, "Replace the register") {
    router.push("/bees")
  }
}

pub action start_afresh() {
  skip if running

  detail = "This erases {what_is_here()}, with every pattern and experiment, and resets the paints."
  empty = Notebook { lab: Register() }
  if await ask_to_replace(empty, "Start an empty register?", detail, "Erase and start") {
    router.push("/")
  }
}

// Returns whether the register was replaced.
fn ask_to_replace(other: Notebook, question: Str, detail: Str, accept: Str) -> Bool {
  described = notebook.saved_text()
  if not await questions.confirm(question, detail, accept, is_destructive: true) { return false }
  if notebook.replace_with(other, described) { return true }
  questions.say_too_late()
  false
}

fn what_is_here() -> Text {
  if notebook.is_unreadable {
    "the register that can't be read"
  } else {
    "the {contents(notebook.lab)} here"
  }
}

fn contents(lab: Register) -> Text {
  "{lab.bees.size.with_noun("bee", "bees")} and {lab.visits.size.with_noun("visit", "visits")}"
}
