# Notes

## Open questions
- **What does it mean that a shortage "could be filled"?** When Arabic and French both want the
  last bilingual agent, either shortage could be filled, but not both. The program takes the rule
  to mean "filled without opening another": the total that it shows is the least possible. The
  brief ranks no line above another, so the line that has the smaller share of its need gets the
  agent.
- **Does any break last less than a quarter hour, or start between two?** The needs come by the
  quarter hour, so all times do. A time such as 12:10 is refused, and never rounded.
- **Can an agent work two shifts in a day?** The brief speaks of "each agent's shift", so a second
  one is refused.

## Rules that must always hold
1. An agent covers one line at a time, in a language they speak, and only while on shift and not
   on a break.
2. A shortage is shown only if no assignment of those available could fill it, and none is hidden.
3. Moving a break never shortens it, and changes no other break.
4. A break stays inside its owner's shift and clear of their other breaks. A protected break stays
   inside the window that its owner asked for.
5. A time that's offered can be taken, and leaves the shortage that the offer said.
6. What's saved and printed is the day on the screen, and a save never overwrites somebody else's
   changes.
