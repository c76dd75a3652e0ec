// What a browser draws as one space, and what it doesn't draw at all.
table Gap   | text: Str {
  space     | " "
  doubled   | "  "
  no_break  | "\u{a0}"
  tab       | "\t"
  line      | "\r\n"
  with_mark | " \u{200b} "
}

table Unseen  | text: Str {
  nothing     | ""
  zero_width  | "\u{200b}"
  soft_hyphen | "\u{ad}"
  direction   | "\u{200e}"
  order_mark  | "\u{feff}"
}

table Word | start: Str | end: Str {
  video    | "vi"       | "deo"
  player   | "play"     | "er"
  cafe     | "cafe"     | "\u{301}"
}

// One word of a name as someone typed or pasted it, and the gap after it.
data Typed { word: Word, is_in_capitals: Bool, inside: Unseen, gap: Gap }

fn spell(name: [Typed]) -> Text {
  name
    .map(it => {
      word: Text = "{it.word.start}{it.inside.text}{it.word.end}"
      "{if it.is_in_capitals { unicode.upper(word) } else { word }}{it.gap.text}"
    })
    .join("")
}

type Words = List<Typed> where 1 <= it.size <= 3

fn is_free(name: Str, other: Text) -> Bool {
  check_is_free(name, [other], "helper") catch _ { return false }
  true
}

test "a name is taken however its words are typed" (name: Words) {
  plain = name.map(it => unicode.nfc("{it.word.start}{it.word.end}")).join(" ")
  expect not is_free(spell(name), plain) and not is_free(plain, spell(name))
}

test "a name is free exactly when its words differ" (name: Words, other: Words) {
  expect is_free(spell(name), spell(other)) == (name.map(it => it.word) != other.map(it => it.word))
}

test "a name has to show something" {
  expect not is_free("{each(Unseen.all).text}{each(Gap.all).text}\u{200b}", "Video")
}

expect is_free("Videoplayer", "Video player")
