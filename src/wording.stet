// What the lines of a standard mean, as README.md gives it. The claims use this, and the code
// doesn't.
import ./numbers { says_fraction, says_share, whole_in }
import ./standards { DefectLimit, SizeLimit }
import ./statements { Statement }

// **As written.** The line is one of the ways to write this statement.
pub spec fn says(line: [u8], statement: Statement) -> Bool {
  opaque
  is_utf8(line) and is_one_line(line.trim()) and words_say(words_in(line), statement)
}

// With LF, these are all the characters at which Unicode has an editor start a new line.
spec fn is_one_line(text: [u8]) -> Bool {
  (every byte in text { not 0x0b <= byte <= 0x0d })
    and not (text.contains("\u{85}") or text.contains("\u{2028}") or text.contains("\u{2029}"))
}

// This leaves out a comment, and the mark that some editors put at the start of a file.
pub spec fn words_in(line: [u8]) -> List<List<u8>> {
  (line.strip_prefix("\u{feff}") else line).cut('#').0.word_list()
}

pub spec fn words_say(words: [[u8]], statement: Statement) -> Bool {
  match statement {
    :blank => words.size == 0
    :defect(name, kind) => match words {
      ["defect", named, "counts", worth] =>
        named == name and says_fraction(worth, kind.worth) and kind.group is none
      ["defect", named, "counts", worth, "in", group] =>
        named == name and says_fraction(worth, kind.worth) and kind.group == group
      else => false
    }
    :grade(name, price) => words is ["grade", _, .., "pays", pesos, "per", "kg"]
      and name == words[1..words.size - 4].join(" ")
      and not name.contains(" per kg")  // A line states only one price.
      and not mentions_a_limit(words[1..words.size - 4])
      and whole_in(pesos) == price
    :moisture(range) => words is ["moisture", driest, "to", wettest]
      and says_share(driest, range.driest)
      and says_share(wettest, range.wettest)
    :size_limit(limit) => limit.screen > 0 and says_size_limit(words, limit)
    :defect_limit(limit) => says_defect_limit(words, limit)
  }
}

// **As written.** A buyer would read some of these words as a limit.
pub spec fn mentions_a_limit(words: [[u8]]) -> Bool {
  any at, word in words {
    (word == "moisture" and has_number_at(words, at + 1))
      or (word == "at"
        and has_number_at(words, at + 2)
        and (words[at + 1] == "least" or words[at + 1] == "most"))
  }
}

spec fn has_number_at(words: [[u8]], at: Int) -> Bool {
  words.get(at) is some(word) and word.first() is some(first) and '0' <= first <= '9'
}

spec fn says_size_limit(words: [[u8]], limit: SizeLimit) -> Bool {
  match words {
    ["at", "least", share, "on", "screen", screen] =>
      whole_in(screen) == limit.screen and says_share(share, limit.least_held)
    ["at", "most", share, "under", "screen", screen] =>
      whole_in(screen) == limit.screen and says_share(share, most_under(limit))
    else => false
  }
}

// The share that may pass through a limit's screen.
pub spec fn most_under(limit: SizeLimit) -> Int { 10_000 - limit.least_held }

spec fn says_defect_limit(words: [[u8]], limit: DefectLimit) -> Bool {
  match limit.scope {
    :all_kinds => words is ["at", "most", most, "defects" | "defect", "per", grams, "g"]
      and says_fraction(most, limit.most)
      and whole_in(grams) == limit.per_grams
    :named(name) => words is ["at", "most", most, named, "defects" | "defect", "per", grams, "g"]
      and named == name
      and says_fraction(most, limit.most)
      and whole_in(grams) == limit.per_grams
  }
}
