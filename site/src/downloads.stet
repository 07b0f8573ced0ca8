// Every file that the page gives to a collector leaves from here.
import browser
import ./file_names { FileName }

pub fn offer(name: FileName, contents: Blob) {
  Files.download(File([contents], name, type: contents.type))
}
