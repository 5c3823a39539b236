// A strip as a link, and as a picture to download.
import browser
import router
import widgets/toasts
import ./art/strips { sheet, sheet_size }
import ./painter { paint }
import ./rules/strip { Strip }

// The strip in the page's address, if it was opened from a link.
pub fn take_linked_strip() -> Strip? {
  strip = Strip.from_code(try router.query("strip"))
  if strip is none {
    toasts.show("That link isn't a finished strip.", kind: :warning)
  }

  // Otherwise every reload would open it again.
  router.replace("?")
  strip
}

pub action copy_link(strip: Strip) {
  skip if running

  link = "{window.location.origin}{window.location.pathname}?strip={strip.code()}"
  if await Clipboard.write(link) {
    toasts.show("Link copied.")
  } else {
    toasts.show("This browser wouldn't copy it. The link is {link}", kind: :warning, duration: 0s)
  }
}

const printed_columns = 6
const printed_sharpness = 2

pub fn download(strip: Strip) {
  (width, height) = sheet_size(printed_columns)
  canvas = document.create_element("canvas")
  canvas.width = width * printed_sharpness
  canvas.height = height * printed_sharpness
  pen = canvas.get_context("2d") else panic("a new canvas has a 2D context")
  pen.scale(printed_sharpness, printed_sharpness)
  paint(pen, sheet(strip, printed_columns))

  // An offscreen canvas encodes with a promise, which a test can wait for. `canvas.blob` waits
  // until the browser is idle.
  negative = OffscreenCanvas(canvas.width, canvas.height)
  if negative.get_context("2d") is some(copier) { copier.draw_image(canvas, 0, 0) }
  png = await negative.convert_to_blob(type: "image/png")
  Files.download(File([png], "pip-{strip.code()}.png", type: "image/png"))
}
