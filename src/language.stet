// The language lines.

pub table Language | title: Str | letter: Str {
  arabic           | "Arabic"   | "A"
  english          | "English"  | "E"
  french           | "French"   | "F"
}

// A value for each line.
pub data PerLine<T> { arabic: T, english: T, french: T }

pub fn PerLine.at<T: Plain>(self, line: Language) -> T {
  match line {
    :arabic => @arabic
    :english => @english
    :french => @french
  }
}

// How many agents each line needs in one quarter hour.
pub type Need = PerLine<u32>

// The lines that someone can answer.
pub type Languages = PerLine<Bool>

pub const no_languages = Languages { arabic: false, english: false, french: false }

// Returns the lines that pass the test.
pub fn those(passes: fn(Language) -> Bool) -> Languages {
  Languages { arabic: passes(:arabic), english: passes(:english), french: passes(:french) }
}
