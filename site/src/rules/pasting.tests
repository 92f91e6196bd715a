import ./helpers { marked }

fn names_in(pasted: Str) -> List<Text> { read_paste(pasted).names.map(name => name.text()) }

test "each word is one name, in order, and repeats are dropped" {
  gap = each(
    " ",
    "\n",
    "\r\n",
    "\t",
    "\u{a0}",
    "\u{3000}",
    ",",
    ".",
    "-",
    "/",
    "(",
    ")",
    "।",
    " , ",
  )
  expect names_in("{gap}कमला{gap}वर्मा{gap}कमला{gap}") == ["कमला", "वर्मा"]
}

test "a word that can't be read is set aside whole, with its reason" {
  list = read_paste("राम Ram दुःख िक श्रीमान् कॉलोनी १२ सीता। Ram")
  expect list.names == [Word.of("राम"), Word.of("सीता")]
  expect list.set_aside == [
    SetAside { text: "Ram", reason: :flawed(:not_in_key('R')) },
    SetAside { text: "दुःख", reason: :flawed(:not_in_key('ः')) },
    SetAside { text: "िक", reason: :flawed(:misplaced_sign('ि')) },
    SetAside { text: "श्रीमान्", reason: :flawed(:final_virama) },
    SetAside { text: "कॉलोनी", reason: :flawed(:not_in_key('\u{0949}')) },
    SetAside { text: "१२", reason: :flawed(:not_in_key('१')) },
  ]
}

test "a dotted letter is the same as one character or two" {
  expect names_in("\u{95b}\u{0948}नब \u{91c}\u{93c}\u{0948}नब") == ["ज़ैनब"]
  expect read_paste("\u{958}\u{959}\u{95a}\u{95b}\u{95c}\u{95d}\u{95e}").names[0].spelling()
    == "qa.kha.gaza.ra.rhaf"
}

test "invisible marks are ignored, wherever they are" {
  mark = each("\u{200d}", "\u{200c}", "\u{200b}", "\u{200e}", "\u{ad}", "\u{feff}")
  expect names_in("गुप्{mark}ता {mark} {mark}गुप्ता{mark} ज{mark}\u{93c}र") == ["गुप्ता", "ज़र"]
  expect read_paste("राम {mark}").set_aside == []
}

test "a name may have twelve syllables, and a cluster four consonants" {
  (longest, too_long) = ("क्ष्मी".repeat(12), "क्ष्मी".repeat(13))
  list = read_paste("{longest} {too_long} र्त्स्ना र्त्स्न्या")
  expect list.names == [Word.of(longest), Word.of("र्त्स्ना")]
  expect list.set_aside.map(word => word.reason) == [:too_many_syllables, :flawed(:long_cluster)]
}

test "more than 2,000 characters are refused, and so is nothing readable" {
  expect names_in("राम ".repeat(500)) == ["राम"]
  expect read_paste("{"राम ".repeat(500)} ") fails PasteRefusal.too_long
  expect read_paste(each("", " , ।")) fails PasteRefusal.nothing_readable([])
  expect read_paste("Ram") fails PasteRefusal.nothing_readable([_])
}

test "any name that's short enough is taken" (word: Word) {
  name = Word { syllables: word.syllables.first_items(12) }
  if name.syllables.is_empty() { return }
  expect read_paste(name.text()).names == [name]
}

test "every short run of characters is set aside, or else is shown exactly and spelled right" {
  chars = "कजञरहअऋ\u{93c}\u{94d}\u{93f}\u{943}\u{901}".chars.list()
  var texts: List<Text> = [""], taken = 0
  for _ in 0..4 {
    texts = texts.flat_map(start => chars.map(char => "{start}{char}"))
    for text in texts {
      list = read_paste(text) catch _ { continue }
      expect list.names.map(name => name.text()) == [unicode.nfc(text)]
      expect marked(list.names[0].text(), list.names[0].spelling()).outcome() == :right
      taken += 1
    }
  }

  expect taken > 3000
}
