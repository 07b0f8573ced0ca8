// Every file that the page gives to a collector leaves from here.
import browser
import ./file_names { FileName }
import ./floor_file

pub fn offer_floor(title: Str, bytes: [u8]) {
  name = file_names.fitted(title, floor_file.extension)
  offer(name, Files.from_bytes(name, floor_file.media_type, bytes))
}

pub fn offer(name: FileName, contents: Blob) {
  Files.download(File([contents], name, type: contents.type))
}
