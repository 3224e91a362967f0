// Judges "A case where it matters" by its words alone. The conditions are those of `samples.chain`.
import ./reader { bracketed, reading_covers }
import ./samples { name_index }
import ./screen { between }

pub fn names_in(conditions: Str) -> List<Int> {
  bracketed(conditions).map(name => name_index(name))
}

// The reading that covers the case and the one that excludes it, each after its number.
pub fn compared_readings(screen: Str) -> [Str; 2] {
  [between(screen, " Covered by ", " Excluded by "), between(screen, " Excluded by ", " ╰")]
}

// `screen` is unwrapped, and shows a sentence with these `names`. Its case is one of those that are
// `possible`, and separates its two readings. None with fewer true conditions does.
pub fn check_example(screen: Str, names: [Int], possible: [List<Bool>]) {
  // Each of the sentence's conditions is given once, as true or as false.
  true_names = names_in(between(screen, "True: ", " False: "))
  false_names = names_in(between(screen, " False: ", " Covered by "))
  expect (true_names + false_names).sorted() == Set.of(names).keys().sorted()

  [covering, excluding] = compared_readings(screen)
  (covering_words, excluding_words) = (without_number(covering), without_number(excluding))
  shown = List.filled_by(8, name => true_names.has(name))
  expect possible.has(shown)
  expect reading_covers(covering_words, shown) and not reading_covers(excluding_words, shown)

  for truths in possible {
    if truths.count(is_true => is_true) < true_names.size {
      expect reading_covers(covering_words, truths) == reading_covers(excluding_words, truths)
    }
  }
}

fn without_number(reading: Str) -> Str { reading.cut_text(". ").1 else panic("it has no number") }
