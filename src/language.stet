// The language lines.

pub table Language | title: Str | letter: Str {
  arabic           | "Arabic"   | "A"
  english          | "English"  | "E"
  french           | "French"   | "F"
}

// A value for each line.
pub data PerLine<T> { arabic: T, english: T, french: T }

pub fn PerLine.at<T: Plain>(self, line: Language) -> T {
  match line {
    :arabic => @arabic
    :english => @english
    :french => @french
  }
}

// How many agents each line needs in one quarter hour.
pub type Need = PerLine<u32>

// The lines that someone can answer.
pub type Languages = PerLine<Bool>

pub const no_languages = Languages { arabic: false, english: false, french: false }

// Returns the lines that pass the test.
pub fn those(passes: fn(Language) -> Bool) -> Languages {
  Languages { arabic: passes(:arabic), english: passes(:english), french: passes(:french) }
}

// Every group of lines. The smaller ones come first, and the first three are in the order of
// Language.
pub const groups = [
  Languages { arabic: true, english: false, french: false },
  Languages { arabic: false, english: true, french: false },
  Languages { arabic: false, english: false, french: true },
  Languages { arabic: true, english: true, french: false },
  Languages { arabic: true, english: false, french: true },
  Languages { arabic: false, english: true, french: true },
  Languages { arabic: true, english: true, french: true },
]

// Whether any line is in both.
pub fn overlap(a: Languages, b: Languages) -> Bool {
  (a.arabic and b.arabic) or (a.english and b.english) or (a.french and b.french)
}

// How many agents those lines need in all.
pub fn total_need(need: Need, group: Languages) -> Int {
  Language.all.sum(line => if group.at(line) { Int(need.at(line)) } else { 0 })
}
