// What the tests of several subjects share.
import soundkeys { InvalidRule, Problem, Rules }

// Why a table is refused, or else the keys that it gives each of some names.
pub type Outcome = refused(InvalidRule) | keys(List<List<Text>>)

pub fn outcome(load: fn() -> Rules fails InvalidRule, names: [Text] = []) -> Outcome {
  rules = load() catch e { return :refused(e) }
  :keys(names.map(name => rules.keys(name).ranked))
}

// The refusal of a table's first row.
pub fn invalid(problem: Problem) -> InvalidRule { InvalidRule { row: 1, problem } }

// Letters, and marks for them, that compose, reorder or fold in unusual ways. A row has just a
// script or two, so that what's drawn from it often meets.
pub const scripts: List<(Text, Text)> = [
  ("eoqêệơ", "\u{31b}\u{323}\u{329}\u{301}\u{302}\u{303}\u{20dd}"),
  ("iİıøǿæßα", "\u{307}\u{323}\u{301}\u{308}\u{20dd}"),
  ("eqêİ", "\u{323}\u{301}\u{308}\u{344}\u{307}"),
  ("ב\u{fb31}\u{fb2a}", "\u{5bc}\u{5c1}\u{5b8}"),
  ("باآ", "\u{64e}\u{650}\u{651}\u{653}\u{654}"),
  ("কড\u{9dc}", "\u{9bc}\u{9be}\u{9bf}\u{9c7}\u{9cb}\u{9cd}\u{982}"),
  ("\u{f42}\u{f43}", "\u{fb7}\u{f71}\u{f72}\u{f73}\u{f74}"),
  ("ก", "\u{e34}\u{e38}\u{e48}"),
  ("ㄱㅏ가각\u{1100}\u{1161}\u{11a8}かがカ", "\u{3099}\u{309a}\u{302e}\u{301}"),
]
