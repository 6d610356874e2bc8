// Opens a photo that was chosen, dropped or pasted. It never leaves the browser.
import browser
import widgets/toasts
import ./photo
import ./shading { columns, rows }
import ./studio

// The window hears of a drop anywhere, even below the page or on one of Stet's notices. A drop that
// the sheet's drop zone has taken is left to it.
pub fn take_drops_anywhere() {
  window.on_dragover(event => if has_files(event) { event.prevent_default() })
  window.on_drop(event => {
    if event.default_prevented or not has_files(event) { return }
    event.prevent_default()
    open_first(event.data_transfer?.files else [])
  })
}

fn has_files(event: browser.DragEvent) -> Bool {
  event.data_transfer?.types.has("Files") else false
}

pub action open_first(files: List<File>) {
  restart if running

  file = files.first() else return
  if await read_pixels(file) is some(bytes) {
    studio.make(:replace_picture(photo.shading_of(bytes)))
  } else {
    toasts.show(
      "{Files.name(file)} couldn’t be read as a photo. Try a JPEG or a PNG.",
      kind: :error,
    )
  }
}

// Shrinks the photo to a pixel for each cell, with all of it in view and clear margins round it.
fn read_pixels(file: File) -> List<u8>? {
  bytes = try await Files.read_bytes(file)
  bitmap = await window.create_image_bitmap(Blob([Uint8Array(bytes)])) catch _ { return none }
  pen = try OffscreenCanvas(columns, rows).get_context("2d")
  scale = min(F64(columns) / F64(bitmap.width), F64(rows) / F64(bitmap.height))
  (across, down) = (F64(bitmap.width) * scale, F64(bitmap.height) * scale)
  pen.image_smoothing_quality = :high
  pen.draw_image(bitmap, (F64(columns) - across) / 2.0, (F64(rows) - down) / 2.0, across, down)
  bitmap.close()
  pen.get_image_data(0, 0, columns, rows).data.list()
}
