test "the books read back as they were saved" (kept: Books) { expect decode(encode(kept)) == kept }

test "books that are damaged or cut short aren't read" (kept: Books, position: u16, flip: u8) {
  var contents = encode(kept)
  at = Int(position) % contents.size
  if flip == 0 { contents.truncate(at) } else { contents[at] = contents[at] ^ flip }
  expect decode(contents) is none
}
