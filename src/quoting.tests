expect quote("a \"b\"\\\n\t\u{1b}1é") == `"a \"b\"\\\n\t\0331é"`

test "C's escapes are read" {
  expect unquote(`"\a\b\f\v\r\'\?"`) == [7, 8, 12, 11, 13, '\'', '?']
  expect unquote(`"\303\251 \xc3\xA9 \0 \1011"`)?.utf8_lossy() == "é é \u{0} A1"
  expect unquote(` "a" "" "b" `) == ['a', 'b']
}

test "anything but quoted strings is refused" {
  text = each("", "a", `"a`, `"a\"`, `"a\`, `"a" b`, `"\q"`, `"\x"`, `"\x100"`, `"\400"`, `"\8"`)
  expect unquote(text) is none
}

test "a quoted text is one line, and reads back the same" (text: Text) {
  expect not quote(text).has('\n') and not quote(text).has('\r')
  expect unquote(quote(text)) == copy text.bytes
}
