// The paper that's been chosen, the dialog where that's done, and the files that come out.
import storage
import ./drawing { Drawing }
import ./grid { PagesAcross }
import ./page_files
import ./paper { Choice, Layout, Paper, picture_only }
import ./printing { Print }
import ./studio

// It's kept apart from the doodle, so that damage to one can't lose the other.
live kept = storage.slot<Choice>("paper", picture_only, area: :unsent)

pub live choice = @kept.value
pub live layout = @choice.layout()

pub var is_open = false
pub var kind = Print.coloring

// A phone reads the pages after `Window.print` has returned, so they stay until the dialog closes.
var has_printed = false

pub live can_print = @layout is not none and @kind != :plotter
pub live has_strips = @can_print and @choice.across > 1
pub live printout: Layout? = if @has_printed and @can_print { @layout } else { none }

pub fn open() { @is_open = true }

pub fn close() { (@is_open, @has_printed) = (false, false) }

pub fn choose_paper(paper: Paper?) {
  claim never uses Drawing.apply
  claim never uses Drawing.restore
  claim never uses Drawing.new

  @kept.change(it => it.paper = paper)
}

pub fn choose_across(across: PagesAcross) {
  claim never uses Drawing.apply
  claim never uses Drawing.restore
  claim never uses Drawing.new

  @kept.change(it => it.across = across)
}

pub fn choose_kind(print: Print) { @kind = print }

// On paper there's a page to pick first.
pub fn save(print: Print) {
  if @layout is none {
    download(print.file_name, print.svg(studio.current))
  } else {
    (@kind, @is_open) = (print, true)
  }
}

pub fn save_page(page: Int) {
  chosen = @layout else return
  download(page_files.file_name(@kind, page), page_files.svg(@kind, chosen, page, studio.current))
}

fn download(name: Str, svg: Str) { Files.download(Files.from_bytes(name, "image/svg+xml", svg)) }

pub action print_all() {
  skip if running

  @has_printed = true
  await next_draw()
  Window.print()
}
