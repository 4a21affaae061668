// How wide text can be. The chart asks through `svg.Lettering.width_of`.
import unicode

// Room that goes with some words. Wide letters may squeeze it, but not below `least`.
pub data Padding { usual: F64 = 0.0, least: F64 = 0.0 }

// Neither estimate is safe alone, so this takes the larger. Counting characters leaves ordinary
// text some slack, in case the viewer's font is wider than Arial, but is too little for wide
// letters. Looking each letter up covers those, but leaves almost no slack.
pub fn width(words: Str, size: F64, padding: Padding) -> F64 {
  max(size * ems_by_count(words) + padding.usual, size * ems_by_letter(words) + padding.least)
}

// What that many characters and capitals take in ordinary English.
fn ems_by_count(words: Str) -> F64 {
  capitals = words.bytes.count(byte => byte is 'A'..='Z')
  0.52 * F64(unicode.display_width(words)) + 0.2 * F64(capitals)
}

// An accent takes no room, so a letter that has one goes by the plain letter.
fn ems_by_letter(words: Str) -> F64 {
  unicode.nfd(words).char_list().sum(c => known_widths.get(c) else unlisted_width(c))
}

// The common Latin, Greek and Cyrillic characters, by their widths in Arial, in ems, rounded up.
const by_width: List<(F64, Str)> = [
  (0.28, " !',./:;I[\\]fijlt|‘’ıłΙιІіј"),
  (0.39, "\"()*-`r\{}“”„г"),
  (0.5, "J^cksvxyz°γεζκλνξςτЈзкстухѕ"),
  (0.56, "#$0123456789?L_abdeghnopqu«»–ðþđŁΓδηθουχГавеинопрчьэяђєћџ"),
  (0.62, "+<=>FTZ~ßøΖΣΤαβμρσЗКТбдлц"),
  (0.67, "&ABEKPSVXYÞΑΒΔΕΚΛΞΡΥΧφЅАБВЕЛРУХЧЬжъ"),
  (0.73, "CDHNRUwÐĐΗΝΠπψЄЏДИНПСЭЯмы"),
  (0.8, "GOQØΘΟΦΩωОФЦЪю"),
  (0.87, "MmΜΨЂЋМфшщњ"),
  (0.95, "%WæœЖШЩЫљ"),
  (1.08, "@—…№ÆŒЉЊЮ"),
]

const known_widths: Map<Char, F64> =
  Map.of_pairs(by_width.flat_map(((width, chars)) => chars.char_list().map(c => (c, width))))

// These may come from any font, so they're given plenty of room.
fn unlisted_width(c: Char) -> F64 {
  if unicode.category(c) is :nonspacing_mark | :format { return 0.0 }

  match c {
    '\u{5d0}'..='\u{5ea}' => 0.72   // Hebrew
    '\u{633}'..='\u{636}' => 1.3    // Arabic's four widest
    '\u{621}'..='\u{64a}' => 0.75   // the rest of Arabic
    '\u{1160}'..='\u{11ff}' => 0.0  // what follows the first letter of a Korean syllable
    else => if unicode.is_letter(c) { 1.1 } else { 1.3 }
  }
}
