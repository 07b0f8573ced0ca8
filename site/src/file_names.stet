// The names of the files that a collector downloads.

// A disk allows 255, and a browser says nothing if it can't save a file. Chromium needs room to add
// ".crdownload" while it's saving, and " (100)" if the name is in use.
const most_bytes = 238

pub type FileName = Text where it.size <= most_bytes
