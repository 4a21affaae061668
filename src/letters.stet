// How wide text can be, in ems. It's an estimate, since the viewer chooses the font.
import unicode

// An accent takes no room, so a letter that has one goes by the plain letter.
pub fn widest(words: Str) -> F64 {
  unicode.nfd(words).char_list().sum(c => known_widths.get(c) else unlisted_width(c))
}

// The common Latin, Greek and Cyrillic characters, by their widths in Arial, rounded up.
const by_width: List<(F64, Str)> = [
  (0.28, " !',./:;I[\\]fijlt|‘’ıłΙιІіј"),
  (0.39, "\"()*-`r\{}“”„г"),
  (0.5, "J^cksvxyz°γεζκλνξςτЈзкстухѕ"),
  (0.56, "#$0123456789?L_abdeghnopqu«»–ðþđŁΓδηθουχГавеинопрчьэяђєћџ"),
  (0.62, "+<=>FTZ~ßøΖΣΤαβμρσЗКТбдлц"),
  (0.67, "&ABEKPSVXYÞΑΒΔΕΚΛΞΡΥΧφЅАБВЕЛРУХЧЬжъ"),
  (0.73, "CDHNRUwÐĐΗΝΠπψЄЏДИНПСЭЯмы"),
  (0.8, "GOQØΘΟΦΩωОФЦЪю"),
  (0.87, "MmΜΨЂЋМфшщњ"),
  (0.95, "%WæœЖШЩЫљ"),
  (1.08, "@—…№ÆŒЉЊЮ"),
]

const known_widths: Map<Char, F64> =
  Map.of_pairs(by_width.flat_map(((width, chars)) => chars.char_list().map(c => (c, width))))

// These may come from any font, so they're given plenty of room.
fn unlisted_width(c: Char) -> F64 {
  if unicode.category(c) is :nonspacing_mark | :format { return 0.0 }

  match c {
    '\u{5d0}'..='\u{5ea}' => 0.72   // Hebrew
    '\u{633}'..='\u{636}' => 1.3    // Arabic's four widest
    '\u{621}'..='\u{64a}' => 0.75   // the rest of Arabic
    '\u{1160}'..='\u{11ff}' => 0.0  // what follows the first letter of a Korean syllable
    else => if unicode.is_letter(c) { 1.1 } else { 1.3 }
  }
}
