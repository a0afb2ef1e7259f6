// A small office for the tests. Mona's meal leaves it an agent short, though she could take it at
// 13:15, when Arabic is quiet enough for Karim to cover for her.
import ./agent { Agent, Break }
import ./clock { Span }
import ./language { Languages, Need }
import ./needs { Needs }
import ./plan { Plan }
import ./roster

pub const needs_csv = """
  time,arabic,english,french
  12:00,2,1,1
  12:15,2,1,1
  12:30,2,1,1
  12:45,2,1,1
  13:00,1,1,1
  13:15,1,1,1
  13:30,1,1,1
  13:45,0,1,1

  """

pub const roster_csv = """
  agent,activity,from,to,languages,window_from,window_to,note
  Mona,shift,12:00,14:00,English French,,,
  Mona,meal,12:15,12:45,,,,"soup, again"
  Karim,shift,12:00,14:00,Arabic French,,,
  Omar,shift,12:00,13:45,Arabic,,,
  Omar,prayer,13:00,13:15,,12:45,13:30,
  Sara,shift,12:00,14:00,English,,,

  """

pub fn plan_from(roster_text: Str, needs_text: Str) -> Plan {
  day = needs.parse(needs_text)
  Plan.new(day, roster.parse(roster_text, day.hours).agents)
}

pub fn small_plan() -> Plan { plan_from(roster_csv, needs_csv) }

const quarters = 8

pub type Start = Int where 0 <= it < quarters
pub type Length = Int where 1 <= it <= 3
pub type Few = u32 where it <= 2
pub data Pause { start: Start, length: Length, is_protected: Bool }
pub data Member { speaks: Languages, arrives: Few, pauses: [Pause; 3] }

// The breaks that don't fit are left out.
fn agent_from(member: Member) -> Agent {
  var made = Agent.new("", member.speaks, Span { start: Int(member.arrives), end: quarters })
  for pause in member.pauses {
    time = Span { start: pause.start, end: pause.start + pause.length }
    window = Span { start: max(time.start - 2, 0), end: time.end + 1 }
    made.add_break(Break {
      kind: :meal,
      time,
      window: if pause.is_protected { window } else { none },
    }) catch _ {}
  }

  made
}

// A generated day, which is small so that the breaks and the needs often clash.
pub data SmallDay { members: [Member; 4], wanted: [(Few, Few, Few); 8] }

pub fn SmallDay.plan(self) -> Plan {
  by_quarter = @wanted.map(((arabic, english, french)) => Need { arabic, english, french })
  Plan.new(Needs { hours: Span { start: 0, end: quarters }, by_quarter }, @members.map(agent_from))
}
