// A small office for the tests. Mona's meal leaves it an agent short, though she could take it at
// 13:15, when Arabic is quiet enough for Karim to cover for her.
import ./needs
import ./plan { Plan }
import ./roster

pub const needs_csv = """
  time,arabic,english,french
  12:00,2,1,1
  12:15,2,1,1
  12:30,2,1,1
  12:45,2,1,1
  13:00,1,1,1
  13:15,1,1,1
  13:30,1,1,1
  13:45,0,1,1

  """

pub const roster_csv = """
  agent,activity,from,to,languages,window_from,window_to,note
  Mona,shift,12:00,14:00,English French,,,
  Mona,meal,12:15,12:45,,,,"soup, again"
  Karim,shift,12:00,14:00,Arabic French,,,
  Omar,shift,12:00,13:45,Arabic,,,
  Omar,prayer,13:00,13:15,,12:45,13:30,
  Sara,shift,12:00,14:00,English,,,

  """

pub fn plan_from(roster_text: Str, needs_text: Str) -> Plan {
  day = needs.parse(needs_text)
  Plan.new(day, roster.parse(roster_text, day.hours).agents)
}

pub fn small_plan() -> Plan { plan_from(roster_csv, needs_csv) }
