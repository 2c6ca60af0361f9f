fn neighbors_of(letter: Char) -> Text {
  var found = ""
  for other in "abcdefghijklmnopqrstuvwxyz0123456789,.; ".chars {
    if are_neighbors(code_of(letter), code_of(other)) { found.push_char(other) }
  }

  found
}

expect neighbors_of('g') == "bfhtvy"
expect neighbors_of('q') == "aw12"
expect neighbors_of('l') == "kop,.;"
expect neighbors_of(' ') == "bcmnvx,"
expect not are_neighbors("Numpad1", "Numpad2")
