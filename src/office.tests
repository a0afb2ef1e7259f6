// The rosters, needs and days that the tests share.
import ./agent { Agent, Break, Kind }
import ./clock { Span, TimeOfDay }
import ./language { Language, Languages, Need }
import ./needs { Needs }
import ./plan { Plan }
import ./roster

pub const roster_heading = "agent,activity,from,to,languages,window_from,window_to"

pub fn roster_of(rows: [Str]) -> Text { "{roster_heading}\n{rows.join("\n")}\n" }

pub fn with_rows_reversed(text: Str) -> Text { roster_of(text.lines()[1..].reversed()) }

// `need` gives a quarter hour's Arabic, English and French, as in "2,1,0".
pub fn needs_of(from: Int, to: Int, need: fn(Int) -> Text) -> Text {
  var text = "time,arabic,english,french\n"
  for quarter in from..to { text.add("{clock.label(quarter)},{need(quarter)}\n") }
  text
}

pub fn steady_needs(from_hour: Int, to_hour: Int, need: Str = "1,0,0") -> Text {
  needs_of(4 * from_hour, 4 * to_hour, _ => need)
}

// A small office. Mona's meal leaves it an agent short, though she could take it at 13:15, when
// Arabic is quiet enough for Karim to cover for her.
pub const needs_csv = """
  time,arabic,english,french
  12:00,2,1,1
  12:15,2,1,1
  12:30,2,1,1
  12:45,2,1,1
  13:00,1,1,1
  13:15,1,1,1
  13:30,1,1,1
  13:45,0,1,1

  """

pub const roster_csv = """
  {roster_heading},note
  Mona,shift,12:00,14:00,English French,,,
  Mona,meal,12:15,12:45,,,,"soup, again"
  Karim,shift,12:00,14:00,Arabic French,,,
  Omar,shift,12:00,13:45,Arabic,,,
  Omar,prayer,13:00,13:15,,12:45,13:30,
  Sara,shift,12:00,14:00,English,,,

  """

pub fn roster_with_meal(times: Str) -> Text {
  roster_csv.replace("meal,12:15,12:45", "meal,{times}")
}

pub fn plan_from(roster_text: Str, needs_text: Str) -> Plan {
  day = needs.parse(needs_text)
  Plan.new(day, roster.parse(roster_text, day.hours).agents)
}

pub fn small_plan() -> Plan { plan_from(roster_csv, needs_csv) }

const most_quarters = 12

pub type Start = Int where 0 <= it < most_quarters
pub type Length = Int where 1 <= it <= 3
pub type Few = u32 where it <= 2
pub data Pause { kind: Kind, start: Start, length: Length, is_protected: Bool }
pub data Member { speaks: Languages, arrives: Few, leaves_early: Few, pauses: [Pause; 3] }

// The breaks that don't fit are left out.
fn agent_from(member: Member, name: Str, hours: Span) -> Agent {
  start = min(hours.start + member.arrives, hours.end - 1)
  shift = Span { start, end: max(hours.end - member.leaves_early, start + 1) }
  var made = Agent.new(name, member.speaks, shift)
  for pause in member.pauses {
    from = hours.start + pause.start % hours.length()
    time = Span { start: from, end: from + pause.length }
    window = Span { start: max(time.start - 2, hours.start), end: time.end + 1 }
    made.add_break(Break {
      kind: pause.kind,
      time,
      window: if pause.is_protected { window } else { none },
    }) catch _ {}
  }

  made
}

// A generated day, which is small so that the breaks and the needs often clash. It lasts for up to
// three hours from any time, and `at_midnight` has it reach midnight, as it seldom would by chance.
pub data SmallDay {
  opens: TimeOfDay,
  at_midnight: Bool,
  shortened_by: Start,
  members: [Member; 4],
  wanted: [(Few, Few, Few); 12],
}

pub fn SmallDay.plan(self) -> Plan {
  length = most_quarters - @shortened_by
  start = if @at_midnight { 95 - @opens % length } else { @opens }
  hours = Span { start, end: start + length }
  by_quarter =
    @wanted[..length].map(((arabic, english, french)) => Need { arabic, english, french })
  Plan.new(
    Needs { hours, by_quarter },
    List.filled_by(@members.size, lane => agent_from(@members[lane], "Agent {lane}", hours)),
  )
}

// The same day as a roster file, in which someone who was drawn with no language speaks Arabic.
pub fn SmallDay.roster_csv(self) -> Text {
  var text = "{roster_heading}\n"
  for owner in @plan().agents {
    spoken = Language.all.filter(line => owner.speaks.at(line)).map(line => line.title).join(" ")
    text.add(
      "{owner.name},shift,{cells(owner.shift)},{if spoken == "" { "Arabic" } else { spoken }},,\n"
    )
    for pause in owner.breaks {
      text.add(
        "{owner.name},{pause.kind.name},{cells(pause.time)},,{pause.window.map(cells) else ","}\n"
      )
    }
  }

  text
}

fn cells(span: Span) -> Text { span.text().replace("-", ",") }

// The longest shift that has that quarter hour, and its two cells. Only one from 00:00 to 24:00 can
// last for a whole day.
pub fn longest_shift(hours: Span, including: Int) -> (Span, Text) {
  if hours == (Span { start: 0, end: 96 }) { return (hours, "00:00,24:00") }
  start = max(hours.start, including - 94)
  worked = Span { start, end: min(hours.end, start + 95) }
  (worked, cells(worked))
}

// As `plan`, but loaded from `roster_csv`, so that everyone has a language.
pub fn SmallDay.loaded(self) -> Plan {
  wanted = @plan().needs
  Plan.new(wanted, roster.parse(@roster_csv(), wanted.hours).agents)
}

// Each of these is another agent, however little their names differ.
pub table Person | letters: Str {
  abdel          | "AbdelRahman"
  abdul          | "AbdulRahman"
  hyphenated     | "Abdel-Rahman"
  in_arabic      | "عبدالرحمن"
}

pub table Space | text: Str {
  plain         | " "
  tab           | "\t"
  no_break      | "\u{a0}"
  narrow        | "\u{202f}"
  wide          | "\u{3000}"
  zero_width    | "\u{200b}"
}

// Spaces to put in a name, each with the number of letters that come before it.
pub type Spacing = List<(u8, Space)>

pub fn Person.spelled(self, spacing: Spacing) -> Text {
  var pieces = @letters.char_list().map(char => "{char}")
  pieces.push("")
  for (after, space) in spacing { pieces[after % pieces.size].insert(0, space.text) }
  pieces.join("")
}

// Mona and Omar work from 08:00 to 16:00 on Arabic, and have these breaks.
pub fn pair_roster(breaks: [Str]) -> Text {
  roster_of(["Mona,shift,08:00,16:00,Arabic,,", "Omar,shift,08:00,16:00,Arabic,,"] + breaks)
}

// Both are needed, except in the quiet stretches, which are written as in "13:30-14:00".
pub fn pair_needs(quiet: [Str]) -> Text {
  needs_of(32, 64, quarter => {
    time = clock.label(quarter)
    if quiet.any(stretch => stretch[..5] <= time[..] < stretch[6..]) { "1,0,0" } else { "2,0,0" }
  })
}

// Mona, Omar and Sara work from 08:00 to 16:00 on Arabic, and Mona speaks French too. Each meal is
// written as in "12:00,12:30".
pub fn trio_roster(monas_meal: Str = "12:00,12:30", omars_meal: Str = "13:00,13:30") -> Text {
  """
    {roster_heading}
    Mona,shift,08:00,16:00,Arabic French,,
    Mona,meal,{monas_meal},,,
    Omar,shift,08:00,16:00,Arabic,,
    Omar,meal,{omars_meal},,,
    Sara,shift,08:00,16:00,Arabic,,

    """
}

pub const first_copy = trio_roster()
pub const meal_moved = trio_roster(monas_meal: "12:15,12:45")

pub fn with_ali(text: Str) -> Text {
  text.replace("Mona,shift", "Ali,shift,08:00,16:00,Arabic,,\nMona,shift")
}

// One is needed on Arabic all day, and one on French from 12:00 to 12:30.
pub const trio_needs =
  needs_of(32, 64, quarter => if quarter is 48 | 49 { "1,0,1" } else { "1,0,0" })

pub const needs_until_five = trio_needs + "16:00,1,0,0\n16:15,1,0,0\n16:30,1,0,0\n16:45,1,0,0\n"
