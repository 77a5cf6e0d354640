fn wanted(word: [u8]) -> Term { Term { word: copy word, is_left_out: false } }

fn left_out(word: [u8]) -> Term { Term { word: copy word, is_left_out: true } }

test "spaces and tabs separate words" {
  expect parse(" cat  dog\tcat\t ") == [wanted("cat"), wanted("dog"), wanted("cat")]
  expect parse(each("", " ", "\t \t")).is_empty()
}

test "no other byte does" (byte: u8) {
  word: List<u8> = ['a', byte, 'b']
  expect (parse(word) == [wanted(word)]) == (byte != ' ' and byte != '\t')
}

test "one minus at the start leaves a word out" {
  expect parse("-dog --x -- e-mail-")
    == [left_out("dog"), left_out("-x"), left_out("-"), wanted("e-mail-")]
}

test "a lone minus is ignored" { expect parse("- cat -") == [wanted("cat")] }
