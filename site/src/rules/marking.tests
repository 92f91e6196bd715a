import ./helpers { FewLetters, ShortWord, blamed, marked, marked_letters }

// Each misread piece by its spelling, with the slip that was found.
fn misread(word: Str, answer: Str) -> List<(Text, Slip)> {
  marked(word, answer).marks.filter_map(mark => (try mark.piece()?.spelling(), try mark.slip))
}

fn slips(word: Str, answer: Str) -> List<Slip> {
  marked(word, answer).marks.filter_map(mark => mark.slip)
}

test "the unspoken final vowel may be typed or left off" {
  expect marked("कमल", each("kamal", "kamala", "Kamal")).outcome() == :right
  expect marked("मित्र", each("mitr", "mitra")).outcome() == :right
}

test "a final vowel that is spoken can't be left off" {
  expect misread("कमला", each("kamal", "kamala")) == [("aa", :left_out)]
}

test "a dropped built-in a, or an extra vowel or syllable, blames no piece" {
  expect slips("कमला", "kamlaa") == [:a_dropped]
  expect marked("कमल", each("kmal", "kaml", "akamal", "kamaral", "kamalji", "kamalas", "kamalri"))
      .outcome()
    == :nearly
}

test "a lookalike consonant is noticed, in a cluster too" {
  expect misread("धनराज", "ghanaraaj") == [("dh", :lookalike(:dh, :gh, :gh))]
  expect misread("भीम", "miim") == [("bh", :lookalike(:bh, :m, :m))]
  expect misread("स्वाती", "sbaatii") == [("sv", :lookalike(:v, :b, :b))]
  expect misread("डोली", "iolii") == [(".d", :lookalike(:dot_d, :i, :i))]
  expect misread("खान", each("ravaan", "rvaan")) == [("kh", :kh_in_halves)]
  expect misread("धन", "jan") == [("dh", :other_letters)]
}

test "a consonant that's taken for the vowel i is noticed, though that runs into other vowels" {
  expect misread("बिडगंज", "biiganj") == [(".d", :lookalike(:dot_d, :i, :i))]
  expect misread("देडिका", "deiikaa") == [(".d", :lookalike(:dot_d, :i, :i))]
  expect misread("अडनगर", "ainagar") == [(".d", :lookalike(:dot_d, :i, :i))]
  expect misread("मझीरा", "maiiiraa") == [("jh", :lookalike(:jh, :i, :i))]
  expect misread("डीना", "iiinaa") == [(".d", :lookalike(:dot_d, :i, :i))]
}

test "a consonant that's taken for a vowel isn't a sign on the one before" {
  expect blamed("रमधर", each("ramadhai", "ramadhau")) == [Piece.letter(:r)]
  expect not marked("मझधर", "maiiadhar").is_misread(:letter(:m))
  expect marked("डरना", "iiranaa").marks_to_explain().flat_map(mark => mark.slip_kinds())
    == [:lookalike]
}

test "an a that's left by skipping one of two like consonants isn't a sign on the one before" {
  expect blamed("चरराज", "chaaraaj") == [Piece.letter(:r)]
}

test "of two cuts that are as likely as each other, the one that blames fewer pieces is taken" {
  expect misread("नडी", "naii") == [(".d", :left_out)]
}

test "a vowel sign that's typed where it's drawn is the only piece blamed" {
  early: List<(Text, Slip)> = [("i", :drawn_before)]
  expect misread("किरन", each("ikran", "ikaran")) == early
  expect misread("कविता", each("kaivtaa", "kaivataa", "kivataa", "kivtaa")) == early
  expect misread("अनिल", each("ainl", "ainal")) == early
  expect misread("इति", "iit") == early
  expect misread("सुनिल", "suinal") == early
  expect misread("प्रिया", "iprayaa") == early
  expect slips("कविता", "kivataa") == [:took_next_sign, :drawn_before]
}

test "an i that's given to the consonant before is called early, even across a nasal dot" {
  expect misread("पंजिका", each("pinjakaa", "pinjkaa")) == [("i", :drawn_before)]
  expect slips("पंजिका", "pinjakaa") == [:took_next_sign, :drawn_before]
}

test "an i that's missing or is really another vowel isn't called early" {
  expect misread("किरन", "karan") == [("i", :left_out)]
  expect misread("किरन", "kiiran") == [("i", :other_letters)]
  expect misread("अनिल", "ainil") == [("a", :other_letters)]
}

test "an early i is still a slip when it's typed in its own place too" {
  expect marked("कविता", each("kaivitaa", "kivitaa", "ikavitaa")).outcome() != :right
  expect marked("इति", "iiti").outcome() != :right
}

test "a missed cluster is noticed" {
  expect misread("प्रभा", "parabhaa") == [("pr", :cluster_split)]
  expect misread("प्रिया", "piryaa") == [("pr", :cluster_split)]
  expect misread("प्रभा", "pabhaa") == [("pr", :cluster_halved([:r]))]
  expect misread("शर्मा", "shamaa") == [("rm", :cluster_halved([:r]))]
  expect misread("शर्मा", each("shamraa", "shamaar")) == [("rm", :cluster_reversed)]
  expect misread("धर्म", "dhamar") == [("rm", :cluster_reversed)]
  expect misread("दिल्ली", "dilii") == [("ll", :cluster_halved([:l]))]
}

test "a cluster that's split by its own vowel sign is the only piece blamed" {
  expect misread("क्रिप्रराम", "kirapraraam") == [("kr", :cluster_split)]
  expect misread("मास्तान", "maasaatan") == [("st", :cluster_split)]
}

test "a cluster that's skipped is blamed, and the syllable after it isn't" {
  expect misread("प्रसराम", "saraam") == [("pr", :left_out)]
  expect misread("नत्यराज", each("naraaj", "naaraaj")) == [("ty", :left_out)]
  expect misread("क्षाश्रराज", "shraraaj") == [("k.sh", :left_out), ("aa", :left_out)]
  expect misread("बात्रुदिया", "baadiyaa") == [("tr", :left_out), ("u", :left_out)]
}

test "a syllable that's skipped is blamed alone, even beside one like it" {
  expect misread("गम्बा", "mbaa") == [("g", :left_out)]
  expect misread("तन्दवाल", each("ndavaal", "ndavaala")) == [("t", :left_out)]
  expect misread("वुक्रिया", "kriyaa") == [("v", :left_out), ("u", :left_out)]
}

// Each misread piece after the number of its syllable, if all of them were left out.
fn left_out(word: Str, answer: Str) -> Text {
  marks = marked(word, answer).marks.filter(mark => mark.is_misread_piece())
  expect marks.all(mark => mark.slip_kinds() == [:left_out])
  marks.map(mark => "{mark.fill.slot.syllable + 1}:{mark.piece()?.spelling() else ""}").join(" ")
}

test "an answer that stops early is blamed for just the later syllables" {
  expect left_out("चंद्रशेखर", each("chandra", "chandr")) == "3:sh 3:e 4:kh 5:r"
  expect left_out("सत्यनारायण", "satya") == "3:n 3:aa 4:r 4:aa 5:y 6:.n"
  expect left_out("ऋषिकेश", "ri") == "2:.sh 2:i 3:k 3:e 4:sh"
  expect left_out("मुज़फ़्फ़रपुर", "muzaffar") == "5:p 5:u 6:r"
}

test "a syllable that's skipped is blamed alone, even where the name's spellings run together" {
  expect left_out("रामआसरे", "maaasare") == "1:r 1:aa"
  expect left_out("रामआसरे", each("raamaaas", "raamaaasa")) == "5:r 5:e"
  expect marked("रामआसरे", "raamaaasare").outcome() == :right
  expect left_out("रामऔतार", "maautaar") == "1:r 1:aa"
  expect left_out("नईदिल्ली", "naiillii") == "3:d 3:i"
  expect left_out("देवएल", "deel") == "2:v"
}

test "a last a changes nothing even after a nasal dot, though it may be the letter a" {
  expect left_out("कुंअर", each("kun", "kuna")) == "2:a 3:r"
}

test "an answer that another single slip gives isn't taken for a skipped syllable" {
  marking = marked("कंन", "kan")
  expect marking.is_misread(:nasal_dot) and not marking.is_misread(:letter(:n))
  expect blamed("सऐइ", "saai") == [Piece.letter(:ai)]
  expect marked("मआअल", "maaal").outcome() == :nearly
}

test "two slips in one word are told apart" {
  expect misread("भिला", "imalaa") == [("bh", :lookalike(:bh, :m, :m)), ("i", :drawn_before)]
}

test "the nasal dot may be typed as n or m, but not left out" {
  expect marked("चंपा", each("champaa", "chanpaa")).outcome() == :right
  expect misread("चंपा", "chapaa") == [("n", :left_out)]
}

test "the chandrabindu is typed like the nasal dot, but is a piece of its own" {
  expect marked("झाँसी", each("jhaansii", "jhaamsii")).outcome() == :right
  expect blamed("झाँसी", "jhaasii") == [Piece.chandrabindu]
}

test "the three clusters that are taught last are typed by the key" {
  (name, answer) = each(("ज्ञानेश", "gyaanesh"), ("द्विवेदी", "dvivedii"), ("भट्ट", "bha.t.t"))
  expect marked(name, answer).outcome() == :right
  expect misread("ज्ञान", each("jyaan", "myaan")) == [("gy", :other_letters)]
}

test "a cluster that isn't taught is typed as its consonants, with ksh, shn and gy inside it" {
  (name, answer) = each(
    ("मुज़फ़्फ़रपुर", "muzaffarapur"),
    ("अर्जुन", "arjun"),
    ("महाराष्ट्र", "mahaaraa.sh.tra"),
    ("लक्ष्मी", "lak.shmii"),
    ("लक्ष्मी", "lakshmii"),
    ("तीक्ष्ण", "tiikshn"),
    ("वार्ष्णेय", "vaarshney"),
    ("ज्ञ्या", "gyyaa"),
    ("भाग्य", "bhaagy"),
    ("अफ्सर", "afsar"),
    ("इस्हाक़", "ishaaq"),
  )
  expect marked(name, answer).outcome() == :right
}

test "a cluster that isn't taught is missed as one piece" {
  expect misread("गुप्ता", "gupataa") == [("pt", :cluster_split)]
  expect misread("लक्ष्मी", each("lakshamii", "lakashamii")) == [("k.shm", :cluster_split)]
  expect misread("लक्ष्मी", "lamii") == [("k.shm", :cluster_halved([:k, :dot_sh]))]
  expect misread("अर्जुन", each("ajrun", "ajurn")) == [("rj", :cluster_reversed)]
  expect misread("लक्ष्मी", "lakshbhii") == [("k.shm", :lookalike(:m, :bh, :bh))]
  expect misread("महाराष्ट्र", "mahaaraash.tr") == [(".sh.tr", :other_letters)]
  expect misread("मुज़फ़्फ़र", "muzaphfar") == [("ff", :lookalike(:f, :ph, :ph))]
  expect blamed("शक्ति", "shikta") == [Piece.sign(:i)]
  expect blamed("इस्हाक़", "ishaak") == [Piece.letter(:q)]
}

test "ri spells the vowel, and still spells r with the sign for i" {
  (name, answer) = each(
    ("ऋषि", "ri.shi"),
    ("कृष्ण", "krishna"),
    ("रिया", "riyaa"),
    ("क्रिया", "kriyaa"),
    ("कृई", "kriii"),
  )
  expect marked(name, answer).outcome() == :right
}

test "the vowel ri is blamed alone, however it's misread" {
  answer =
    each("kupaa", "kipaa", "kapaa", "kpaa", "krpaa", "krupaa", "kriipaa", "kirpaa", "karipaa")
  expect blamed("कृपा", answer) == [Piece.sign(:ri)]
  expect blamed("ऋषि", each("ru.shi", "i.shi", ".shi", "jha.shi")) == [Piece.letter(:ri)]
}

test "a sign that's taken for ri is blamed alone" {
  expect blamed("कुमार", "krimaar") == [Piece.sign(:u)]
}

test "a dot is only needed where it tells two pieces apart" {
  expect marked("रक्षा", each("rak.shaa", "rakshaa")).outcome() == :right
  expect marked("विष्णु", each("vi.sh.nu", "vishnu")).outcome() == :right
  expect misread("पटेल", "patel") == [(".t", :other_letters)]
}

test "a cluster that may be typed without its dots is still noticed when it's missed" {
  expect misread("विष्णु", "vishanu") == [(".sh.n", :cluster_split)]
  expect misread("विष्णु", "vishu") == [(".sh.n", :cluster_halved([:dot_n]))]
  expect misread("रक्षा", "rakashaa") == [("k.sh", :cluster_split)]
  expect misread("रक्षा", "rashaa") == [("k.sh", :cluster_halved([:k]))]
}

fn letters_of(word: Word) -> List<Letter> { slots_of(word).flat_map(slot => slot.part.letters()) }

test "a word's own letters are always right" (word: Word) {
  expect marked_letters(word, letters_of(word)).outcome() == :right
}

test "an a that's typed last isn't crossed when the name goes on, and may be left off" {
  expect slips("कमल", each("kama", "kam")) == [:left_out]
  expect misread("कमल", "kama") == [("l", :left_out)]
  expect marked("कमल", "kam") == marked("कमल", "kama")
}

test "whatever the name, an answer that ends in a is never said to have dropped that a" (
  word: ShortWord,
  start: FewLetters,
) {
  marks = marked_letters(word, start + [each(Letter.k, :m, :r), :a]).marks
  last = marks.find_last_where(mark => not mark.fill.typed.is_empty()) else return
  expect marks.get(last + 1)?.slip != :a_dropped
}
