// The claims take the tables of pieces on trust, so here they're written out a second time.
import ./words { Word }

fn spelled(words: Str) -> Text {
  words.words().list().map(word => Word.of(word).syllables[0].spelling()).join(" ")
}

test "the key spells each vowel letter, and its sign in the same way" {
  expect spelled("अ आ इ ई उ ऊ ए ऐ ओ औ") == "a aa i ii u uu e ai o au"
  expect spelled("क का कि की कु कू के कै को कौ कं") == "ka kaa ki kii ku kuu ke kai ko kau kan"
  expect spelled("ऋ कृ कँ") == "ri kri kan"
}

test "the key spells each consonant" {
  expect spelled("क ख ग घ च छ ज झ") == "ka kha ga gha cha chha ja jha"
  expect spelled("ट ठ ड ढ ण त थ द ध न") == ".ta .tha .da .dha .na ta tha da dha na"
  expect spelled("प फ ब भ म य र ल व श ष स ह") == "pa pha ba bha ma ya ra la va sha .sha sa ha"
  expect spelled("ड़ ढ़ ज़ फ़ क़ ख़ ग़") == ".ra .rha za fa qa .kha .ga"
}

test "the key spells each cluster" {
  expect spelled("स्त स्व न्द न्त म्ब ल्ल त्य ध्य च्छ ष्ण")
    == "sta sva nda nta mba lla tya dhya chchha .sh.na"
  expect spelled("प्र क्र ग्र द्र र्म र्ग र्व") == "pra kra gra dra rma rga rva"
  expect spelled("त्र श्र क्ष त्त द्ध द्य") == "tra shra k.sha tta ddha dya"
  expect spelled("ज्ञ द्व ट्ट") == "gya dva .t.ta"
}
