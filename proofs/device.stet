// What follows for a cut, once a line or the whole device is saved.

part of device

// A cut always could leave the words as they are, and a saved line can't be any other way.
pub proof fn Device.keeps_saved_lines(self) {
  claim @could_leave(@words)
  claim @has_unsaved_stores() == any line: Size { not @is_saved(line) }

  claim every line: Int {
    every image: List<u64> {
      if @is_saved(line) {
        @could_leave_line(image, line) == is_same_line(@words, image, line)
      }
    }
  }
}

// With no unsaved stores, a cut changes nothing.
pub proof fn Device.keeps_everything(self) {
  require not @has_unsaved_stores()
  claim every image: List<u64> { @could_leave(image) == (image == @words) }

  prove every image: List<u64> {
    every address in 0..@words.size {
      if @could_leave(image) { image[address] == @words[address] }
    }
  } by {
    prove @could_leave_line(image, address / words_per_line)
  }
}
