test "a fragment's file gives back its passage, however that begins and ends" (middle: Text) {
  body = each("", "\u{feff}") + middle + each("", "\r", "\n", "\r\n")
  expect body_of(file_of(body)) == body
}

expect reference("bolts", [`{{nm:4}}`, `{{nm:6}}`]) == `@fragment bolts {{nm:4}} {{nm:6}}`
