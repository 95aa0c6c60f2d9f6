// What a cut can leave after one more store.

part of writer

// A cut could leave this image once `device` had been changed to `words` by one store.
spec fn could_leave_next(device: Device, words: [u64], image: [u64]) -> Bool {
  image.size == words.size and every line in 0..words.size / words_per_line {
    device.could_leave_line(image, line) or is_same_line(words, image, line)
  }
}

proof fn only_this_line_is_unsaved(device: Device, address: Size, word: u64) {
  require address < device.words.size
  require every line: Size { line == address / words_per_line or device.is_saved(line) }

  spec words = device.words.with_item_at(address, word)
  claim every image: List<u64> {
    if could_leave_next(device, words, image) { device.could_leave(image) or image == words }
  } by {
    device.keeps_saved_lines()

    if is_same_line(words, image, address / words_per_line) {
      prove every other in 0..words.size { image[other] == words[other] } by {
        prove is_same_line(words, image, other / words_per_line)
      }
    }
  }
}

proof fn only_this_word_is_new(device: Device, address: Size, word: u64) {
  require address < device.words.size

  spec words = device.words.with_item_at(address, word)
  claim every image: List<u64> {
    if could_leave_next(device, words, image) and not device.could_leave(image) {
      image[address] == word
        and device.could_leave(image.with_item_at(address, device.words[address]))
    }
  }
}
