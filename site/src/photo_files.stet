// Opens a photo that was chosen, dropped or pasted. It never leaves the browser.
import browser
import widgets/toasts
import ./photo { Frame }
import ./studio

// The window hears of a drop anywhere, even below the page or on one of Stet's notices. A drop that
// the sheet's drop zone has taken is left to it.
pub fn take_drops_anywhere() {
  window.on_dragover(event => if has_files(event) { event.prevent_default() })
  window.on_drop(event => {
    if event.default_prevented or not has_files(event) { return }
    event.prevent_default()
    open_first(event.data_transfer?.files else [])
  })
}

fn has_files(event: browser.DragEvent) -> Bool {
  event.data_transfer?.types.has("Files") else false
}

pub action open_first(files: List<File>) {
  restart if running

  file = files.first() else return
  if await read_pixels(file) is some((bytes, frame)) {
    studio.make(:replace_picture(photo.shading_of(bytes, frame)))
  } else {
    toasts.show(
      "{Files.name(file)} couldn’t be read as a photo. Try a JPEG or a PNG.",
      kind: :error,
    )
  }
}

// Scales the whole photo to a pixel for each cell of its frame.
fn read_pixels(file: File) -> (List<u8>, Frame)? {
  bytes = try await Files.read_bytes(file)
  bitmap = await window.create_image_bitmap(Blob([Uint8Array(bytes)])) catch _ { return none }
  frame = Frame.fitting(bitmap.width, bitmap.height)
  pen = try OffscreenCanvas(frame.across, frame.down).get_context("2d")

  // The best way to enlarge overshoots at an edge, which makes tones that the photo doesn't have.
  is_shrunk = frame.across < bitmap.width and frame.down < bitmap.height
  pen.image_smoothing_quality = if is_shrunk { :high } else { :medium }
  pen.draw_image(bitmap, 0, 0, frame.across, frame.down)
  bitmap.close()
  (pen.get_image_data(0, 0, frame.across, frame.down).data.list(), frame)
}
