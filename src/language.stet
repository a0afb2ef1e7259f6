// The language lines.

pub table Language | title: Str | letter: Str {
  arabic           | "Arabic"   | "A"
  english          | "English"  | "E"
  french           | "French"   | "F"
}

// A value for each line.
pub data PerLine<T> { arabic: T, english: T, french: T }

pub fn PerLine.at<T: Plain>(self, line: Language) -> T {
  match line {
    :arabic => @arabic
    :english => @english
    :french => @french
  }
}

// How many agents each line needs in one quarter hour.
pub type Need = PerLine<u32>
