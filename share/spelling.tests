// Draws a name as the marks that make it what it is, and then writes it in any way that shouldn't
// matter.
pub type Mark = a | e_acute | one | spaced_one | apostrophe | period | comma | hyphen

pub type Pick = Int where 0 <= it < 100

// `gap` goes before the mark, and `shape` chooses among the ways to write it.
pub data Style { gap: Pick, shape: Pick }
pub data Stroke { mark: Mark, first: Style, second: Style }
pub type Strokes = List<Stroke> where it.size <= 8

const spaces: List<Str> = [" ", "  ", "\u{a0}", "\u{2009}", "\u{3000}", "\u{2800}", " \u{200b} "]
const unseen: List<Str> = ["", "\u{200b}", "\u{ad}", "\u{2060}", "\u{200e}", "\u{3164}", "\u{7f}"]

table shapes(mark: Mark) -> List<Str> {
  :a                  => ["a", "A"]
  :e_acute            => ["é", "É", "e\u{301}"]
  :one or :spaced_one => ["1"]
  :apostrophe         => ["'", "‘", "’", "ʻ", "ʼ", "´", "`", "′", "ꞌ", "Ꞌ"]
  :period             => ["."]
  :comma              => [","]
  :hyphen             => ["-"]
}

// It begins with a letter, so it's never blank. A `spaced_one` is two digits with a space between.
pub fn written(marks: [(Mark, Style)]) -> Text {
  var name = "N"
  for (mark, style) in marks {
    is_between_digits = name.ends_with("1") and mark is :one | :spaced_one
    gaps = if is_between_digits { unseen } else { unseen + spaces }
    name.add(gaps[style.gap % gaps.size])
    if mark is :spaced_one { name.add("1{spaces[style.shape % spaces.size]}") }
    name.add(shapes(mark)[style.shape % shapes(mark).size])
  }

  name
}

test "however a name is capitalized, spaced or given its apostrophes, it's the same name" (
  strokes: Strokes,
) {
  expect look_of(written(strokes.map(it => (it.mark, it.first))))
    == look_of(written(strokes.map(it => (it.mark, it.second))))
}

test "each way to write a mark, after each gap, is that mark and no other" {
  plain = Style { gap: 0, shape: 0 }
  for before in Mark.all {
    for mark in Mark.all {
      for gap in 0..spaces.size + unseen.size {
        for shape in 0..10 {
          look = look_of(written([(before, plain), (mark, Style { gap, shape })]))
          expect look != look_of(written([(before, plain)]))
          expect Mark.all.filter(it => look == look_of(written([(before, plain), (it, plain)])))
            == [mark]
        }
      }
    }
  }
}

test "a space between two digits counts, and so does an accent" {
  expect look_of("Lot 1 12") != look_of(each("Lot 11 2", "Lot 112", "Lot 1\u{200b}12"))
  expect look_of("Lot ١ ٢") != look_of("Lot ١٢") and look_of("René") != look_of("Rene")
}
