// Each word is an agent, and has the first letter of each language that they speak.
fn team(words: Str) -> List<Languages> {
  words.words().map(word => language.those(line => word.contains(line.letter)))
}

// Each character is an agent's line, or - for none.
fn lines_of(letters: Str) -> List<Language?> {
  letters.char_list().map(letter => Language.all.first_where(line => line.letter == "{letter}"))
}

fn need_of(arabic: u32, english: u32, french: u32) -> Need { Need { arabic, english, french } }

test "a bilingual agent goes where they're needed" {
  expect assign(team("AF A -"), need_of(1, 0, 1), lines_of("---")) == lines_of("FA-")
}

test "a spare agent relieves someone who speaks the missing language" {
  expect assign(team("A AE EF"), need_of(1, 1, 1), lines_of("AAE")) == lines_of("AEF")
}

test "nobody changes line without a reason" {
  expect assign(team("AE AE AEF"), need_of(1, 1, 0), lines_of("EAF")) == lines_of("EAF")
  expect assign(team("AE AF EF E"), need_of(1, 1, 1), lines_of("EAEE")) == lines_of("EAFE")
}

test "a pair or a ring that has traded lines goes back, and a chain doesn't" {
  (traded, left) = each(("EAF", "AEF"), ("EFA", "AEF"), ("FAE", "AEF"), ("EFF", "EFF"))
  var lines = lines_of(traded)
  expect undo_trade(team("AEF AEF AEF"), lines_of("AEF"), edit lines) == (left != traded)
  expect lines == lines_of(left)
}

test "a small line isn't left unanswered to keep a large one full" {
  expect assign(team("A A A AF"), need_of(4, 0, 2), lines_of("AAAA")) == lines_of("AAAF")
}

test "it copes with no agents, and with the largest needs" {
  most = u32.max_value()
  expect assign([], need_of(1, 1, 1), []).is_empty()
  expect assign(team("AEF AEF AEF"), need_of(most, most, most), lines_of("---"))
      .count(line => line == :french)
    == 1
}

type Few = u32 where it <= 4
data Member { speaks: Languages, previous: Language? }
type SmallTeam = List<Member> where it.size <= 7

// Tries every line for every agent.
fn least_shortage(speaks: [Languages], arabic: Int, english: Int, french: Int) -> Int {
  first = speaks.first() else return max(arabic, 0) + max(english, 0) + max(french, 0)
  rest = speaks[1..]
  var least = least_shortage(rest, arabic, english, french)
  if first.arabic {
    least = min(least, least_shortage(rest, arabic - 1, english, french))
  }

  if first.english {
    least = min(least, least_shortage(rest, arabic, english - 1, french))
  }

  if first.french {
    least = min(least, least_shortage(rest, arabic, english, french - 1))
  }

  least
}

test "the shortage is the least that a full search finds" (
  members: SmallTeam,
  arabic: Few,
  english: Few,
  french: Few,
) {
  speaks = members.map(member => member.speaks)
  need = need_of(arabic, english, french)
  lines = assign(speaks, need, members.map(member => member.previous))
  expect Coverage.of(need, lines).total_shortage()
    == least_shortage(speaks, arabic, english, french)
}

// Otherwise moving a break at 10:00 could change which line is short at 15:00.
test "which line is short doesn't depend on where people were" (
  members: SmallTeam,
  arabic: Few,
  english: Few,
  french: Few,
) {
  speaks = members.map(member => member.speaks)
  need = need_of(arabic, english, french)
  carried_on = Coverage.of(need, assign(speaks, need, members.map(member => member.previous)))
  afresh = Coverage.of(need, assign(speaks, need, List<Language?>.filled(speaks.size, none)))
  for line in Language.all { expect carried_on.shortage(line) == afresh.shortage(line) }
}
