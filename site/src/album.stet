// Saves pictures of the mosaic for a collector to keep.
import browser
import graphics { Texture }
import vectors { vec2 }
import widgets/toasts
import ./camera { Camera }
import ./downloads
import ./engine { Engine }
import ./file_names
import ./grid { Area }
import ./picture { portrait }
import ./studio
import ./viewer

// A picture shows the whole mosaic, whatever is on the screen, at about this many pixels across.
const picture_size = 2400
const largest_tile = 48
const margin = 4

var is_wanted = false

pub fn request_picture() { @is_wanted = true }

// Answers a request, if one is waiting. The stage calls this, and only while it has a GPU.
pub fn serve(handle: Engine) {
  if not replace(edit @is_wanted, false) { return }
  whole = (studio.survey.extent else studio.exhibit.opening_area()).widened(margin)
  save(portrait(engine.tile_codes(handle), viewer.coloring, camera_for(whole)))
}

// Each tile gets a whole number of pixels, so that they all come out alike.
fn camera_for(area: Area) -> Camera {
  tile_size = F64(min(picture_size / max(area.width(), area.height()), largest_tile))
  size = vec2(F64(area.width()), F64(area.height()))
  Camera {
    center: vec2(F64(area.left), F64(area.top)) + size / 2.0,
    tile_size,
    screen: size * tile_size,
  }
}

action save(texture: Texture) {
  overlap if running

  name = file_names.fitted(studio.exhibit.title(), ", {studio.survey.settled} grains.png")
  bytes = Uint8ClampedArray(Uint32Array(await texture.read()).buffer)
  sheet = OffscreenCanvas(texture.width, texture.height)
  pen = sheet.get_context("2d") else panic("a new canvas has a pen")
  pen.put_image_data(ImageData(bytes, texture.width), 0, 0)
  png = await sheet.convert_to_blob(type: "image/png") catch _ {
    toasts.show("This browser couldn't make the picture.", kind: :error)
    return
  }

  downloads.offer(name, png)
}

test "a picture of the whole floor is no larger than any other" {
  expect camera_for(Area { left: -4, top: -4, right: 484, bottom: 304 }).screen
    == vec2(1956.0, 1236.0)
}
