// What Save and Print do, and the state of the Paper dialog that they share.
import ./kinds { Kind }
import ./page_file
import ./paper { Layout }
import ./paper_choice
import ./picture_file
import ./studio

pub var is_dialog_open = false
pub var kind = Kind.colorist

// A phone reads the pages after `Window.print` has returned, so they stay until the dialog closes.
var has_printed = false

pub live can_print = paper_choice.layout is not none and @kind != :plotter
pub live has_strips = @can_print and paper_choice.choice.across > 1
pub live printout: Layout? = if @has_printed and @can_print { paper_choice.layout } else { none }

pub fn open_dialog() { @is_dialog_open = true }

pub fn close_dialog() { (@is_dialog_open, @has_printed) = (false, false) }

pub fn choose_kind(chosen: Kind) { @kind = chosen }

// On paper there's a page to pick first.
pub fn save(chosen: Kind) {
  if paper_choice.layout is none {
    download(chosen.file_name, picture_file.svg(chosen, studio.current))
  } else {
    (@kind, @is_dialog_open) = (chosen, true)
  }
}

pub fn save_page(page: Int) {
  layout = paper_choice.layout else return
  download(page_file.file_name(@kind, page), page_file.svg(@kind, layout, page, studio.current))
}

fn download(name: Str, svg: Str) { Files.download(Files.from_bytes(name, "image/svg+xml", svg)) }

pub action print_all() {
  skip if running

  @has_printed = true
  await next_draw()
  Window.print()
}
