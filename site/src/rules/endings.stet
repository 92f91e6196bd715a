// An invented name is a random stem with a real ending, which is what makes it look like a name.
import ./pieces { Piece, Sign }
import ./words { Syllable, Word }

// The box on a form that a name might be written in.
pub table Field | label: Str {
  given_name    | "Given name"
  family_name   | "Family name"
  village       | "Village"
  town          | "Town"
}

// `link` is the vowel sign that the ending puts on the stem's last consonant.
pub table Ending | field: Field | link: Sign? | tail: Str = "" {
  bare           | :given_name  | none
  aa             | :given_name  | :aa
  ii             | :given_name  | :ii
  uu             | :given_name  | :uu
  esh            | :given_name  | :e          | "श"
  itaa           | :given_name  | :i          | "ता"
  ikaa           | :given_name  | :i          | "का"
  inii           | :given_name  | :i          | "नी"
  laal           | :given_name  | none        | "लाल"
  raam           | :given_name  | none        | "राम"
  raaj           | :given_name  | none        | "राज"
  naath          | :given_name  | none        | "नाथ"
  dev            | :given_name  | none        | "देव"
  diip           | :given_name  | none        | "दीप"
  vatii          | :given_name  | none        | "वती"
  aan            | :family_name | :aa         | "न"
  aanii          | :family_name | :aa         | "नी"
  iyaa           | :family_name | :i          | "या"
  kar            | :family_name | none        | "कर"
  vaal           | :family_name | none        | "वाल"
  daas           | :family_name | none        | "दास"
  dhar           | :family_name | none        | "धर"
  aanaa          | :village     | :aa         | "ना"
  olii           | :village     | :o          | "ली"
  aulii          | :village     | :au         | "ली"
  gaanv          | :village     | none        | "गांव"
  kheraa         | :village     | none        | "खेरा"
  sar            | :village     | none        | "सर"
  graam          | :village     | none        | "ग्राम"
  pallii         | :village     | none        | "पल्ली"
  ner            | :town        | none        | "नेर"
  naal           | :town        | none        | "नाल"
  pur            | :town        | none        | "पुर"
  nagar          | :town        | none        | "नगर"
  aabaad         | :town        | :aa         | "बाद"
  ganj           | :town        | none        | "गंज"
  kot            | :town        | none        | "कोट"
  ghaat          | :town        | none        | "घाट"
}

pub fn Ending.syllables(self) -> List<Syllable> { Word.of(@tail).syllables }

pub fn Ending.pieces(self) -> List<Piece> {
  pieces = Word.of(@tail).pieces()
  if @link is some(sign) { pieces + [:sign(sign)] } else { pieces }
}
