// Testers tell names apart by eye, in a printed table or a spreadsheet.
import unicode

// What a tester sees of a name: its words, without the characters that can't be seen.
pub fn appearance(name: Str) -> Text {
  // A table prints every control character as U+FFFD, and a spreadsheet may show it as a gap.
  printed = unicode.format_table([[name]], []).replace("\u{fffd}", " ")
  visible = unicode.split_where(printed, unicode.is_default_ignorable).join("")
  unicode.nfc(unicode.words(visible).join(" "))
}

// Returns the positions of the first two names that look alike.
pub fn find_look_alikes(names: [Text]) -> (Size, Size)? {
  claim (result is none) == names.all_distinct(name => appearance(name))

  var seen = Map<Text, Size>()
  for at, name in names {
    invariant every looks, earlier in seen { earlier < at and appearance(names[earlier]) == looks }

    looks = appearance(name)
    if seen.get(looks) is some(earlier) { return (earlier, at) }
    seen[looks] = at
  }

  none
}
