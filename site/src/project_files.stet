// Taking work out of the page, and bringing it back.
import browser
import json
import widgets/toasts
import ./desk
import ./focus
import ./rules/direction { set_apart }
import ./rules/project { Project, decode }
import ./rules/report { report }

pub fn download_project() {
  Files.download(File([json.encode(desk.project)], "{desk.project.title}.stemma.json"))
}

pub fn download_report() {
  Files.download(File([report(desk.evidence)], "{desk.project.title} findings.csv"))
}

pub action open_file(file: File) {
  restart if running

  text = await Files.read_text(file) else ""
  if decode(text) is some(project) { return replace_project(project) }
  toasts.show(
    "That isn't a project saved from this page. For a table of readings, choose “Use your own table”.",
    kind: :error,
  )
}

pub fn replace_project(project: Project) {
  if project == desk.project { return }
  desk.open(project)
  focus.open(:clues)
  toasts.show("Opened “{set_apart(project.title)}”. Undo brings back what you had.")
}
