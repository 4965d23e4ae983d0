// Returns the key's parts with a | after each.
fn key(pattern: Str, line: Str) -> Text? {
  found = try Pattern.parse(pattern).key_of(line)
  found.utf8_lossy().replace("\n", "|")
}

test "keys are found in delimited, logged, JSON and fixed-width lines" {
  expect key(`{meter},{time},*`, "M1,08:00,17.5,kWh\n") == "M1|08:00|"
  expect key(`*\t{meter}`, "17.5\tM1\r\n") == "M1|"
  expect key(`* OK meter={meter} *`, "12:00:01 OK meter=M1 row 7") == "M1|"
  expect key(`\{*"id":"{id}"*`, `{"n":1,"id":"M1","ok":true}`) == "M1|"
  expect key(`{:2}{meter:3}{time:4}*`, "R:M010800175") == "M01|0800|"
  expect key(`\*\\{meter}`, `*\M1`) == "M1|"
}

test "a pattern that spells out a line's mark or carriage returns still fits" {
  expect key("\u{feff}OK \{meter}\r", each("\u{feff}OK M1\r\r\n", "OK M1\n")) == "M1|"
}

test "a mark takes up none of a width, and characters like it are kept" {
  expect key(`{a:2}{b:3}`, "\u{feff}M\u{feff}1\u{fefe}") == "M1|\u{fefe}|"
}

test "a carriage return in the middle of a line is kept" {
  expect key(`{a},{b}`, "\r1\r,2\r3\r") == "\r1\r|2\r3|"
}

test "the two files may have a key's parts in different orders" {
  expect key(`{meter},{time}`, "M1,08:00") == key(`at {time} got {meter}`, "at 08:00 got M1")
}

test "the parts of a key don't run together" {
  expect key(`{a},{b}`, "1,23") != key(`{a},{b}`, "12,3")
}

test "a line that doesn't fit has no key" {
  expect key(`OK {meter}`, each("FAILED M1", "NOT OK M1", "OK ", "", "\n")) is none
  expect key(`{meter},ok`, each("M1,ok?", "M1,o", "M1", ",ok")) is none
  expect key(`{meter:3}`, each("M1", "M100")) is none
}

test "a mistake in a pattern is named" {
  expect Pattern.parse(each("", "*,*", `{:3}`)) fails :no_key
  expect Pattern.parse(`{meter`) fails :unclosed
  expect Pattern.parse(each(`{}`, `{a b}`, `{"id":{id}}`)) fails :bad_name
  expect Pattern.parse(each(`{a:}`, `{a:0}`, `{a:-1}`, `{a:99999999999999999999}`)) fails :bad_width
  expect Pattern.parse(`{a},{a}`) fails :repeated_name
  expect Pattern.parse(each(`{a}{b}`, `*{a:2}`, `{a}*`)) fails :no_separator
  expect Pattern.parse(each(`{a}\n`, `{a}\`)) fails :bad_escape
}

table Token | text: Str {
  star      | "*"
  comma     | ","
  letter    | "x"
  free_part | `{a}`
  wide_part | `{b:2}`
  brace     | `{`
  backslash | `\`
}

test "no pattern or line makes it panic" (pattern: List<Token>, line: List<Token>) {
  _ = key(
    pattern.map(token => token.text).join(""),
    line.map(token => token.text).join(""),
  ) catch _ {
    return
  }
}

test "a comma pattern agrees with splitting at commas" (tokens: List<Token>) {
  line = tokens.map(token => token.text).join("")
  cells = line.split(',').list()
  has_key = cells.size >= 4 and not cells[0].is_empty() and not cells[2].is_empty()
  expected: Text? = if has_key { "{cells[2]}|{cells[0]}|" } else { none }
  expect key(`{z},*,{a},*`, line) == expected
}
