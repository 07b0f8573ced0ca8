// Saves pictures of the mosaic for a collector to keep.
import browser
import graphics { Texture }
import vectors { vec2 }
import widgets/toasts
import ./camera { Camera }
import ./downloads
import ./file_names
import ./grid { Area }
import ./studio

// A picture shows the whole mosaic, whatever is on the screen, at about this many pixels across.
const picture_size = 2400
const largest_tile = 48
const margin = 4

// Only the stage can draw, so a request waits here for its next frame.
var is_wanted = false

pub fn request_picture() { @is_wanted = true }

// If a picture has been asked for, this is the camera to take it with.
pub fn take_request() -> Camera? {
  if not replace(edit @is_wanted, false) { return none }
  camera_for((studio.survey.extent else studio.exhibit.opening_area()).widened(margin))
}

// Each tile gets a whole number of pixels, so that they all come out alike.
fn camera_for(area: Area) -> Camera {
  tile_size = F64(min(picture_size / max(area.width(), area.height()), largest_tile))
  size = vec2(F64(area.width()), F64(area.height()))
  Camera {
    center: vec2(F64(area.left), F64(area.top)) + size / 2.0,
    tile_size,
    screen: size * tile_size,
  }
}

pub action save(picture: Texture) {
  overlap if running

  name = file_names.fitted(studio.exhibit.title(), ", {studio.survey.settled} grains.png")
  bytes = Uint8ClampedArray(Uint32Array(await picture.read()).buffer)
  sheet = OffscreenCanvas(picture.width, picture.height)
  pen = sheet.get_context("2d") else panic("a new canvas has a pen")
  pen.put_image_data(ImageData(bytes, picture.width), 0, 0)
  png = await sheet.convert_to_blob(type: "image/png") catch _ {
    toasts.show("This browser couldn't make the picture.", kind: :error)
    return
  }

  downloads.offer(name, png)
}

test "a picture of the whole floor is no larger than any other" {
  expect camera_for(Area { left: -4, top: -4, right: 484, bottom: 304 }).screen
    == vec2(1956.0, 1236.0)
}
