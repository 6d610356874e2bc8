// The paper that's been chosen, and the dialog where that's done.
import storage
import ./grid { PagesAcross }
import ./paper { Choice, Paper, picture_only }
import ./page_files
import ./studio

// It's kept apart from the doodle, so that damage to one can't lose the other.
live kept = storage.slot<Choice>("paper", picture_only, area: :unsent)

pub live choice = @kept.value
pub live layout = @choice.layout()

pub var is_open = false

pub fn open() { @is_open = true }

pub fn close() { @is_open = false }

pub fn choose_paper(paper: Paper?) { @kept.change(it => it.paper = paper) }

pub fn choose_across(across: PagesAcross) { @kept.change(it => it.across = across) }

pub fn save_page(page: Int) {
  chosen = @layout else return
  text = page_files.svg(chosen, page, studio.current)
  Files.download(Files.from_bytes(page_files.file_name(:plotter, page), "image/svg+xml", text))
}
