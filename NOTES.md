# Notes

## Open questions
- **Should a closed area outside a pack's coverage stop a scooter?** SPEC.md gives the default speed
  there, so a scooter that leaves its coverage without checking in can enter one at that speed. A
  fleet that can't accept this can set its default speed to 0.
- **May a merge close the cell that a scooter stands on?** With very little memory, two closed areas
  become one rectangle, which closes the street between them. We keep the restrictions and the
  coverage, and show managers the cells that were closed. Lowering `reach` makes that rarer.
- **Do controllers have a clock?** We assume one that's set to the city's time, so a pack carries
  each rectangle's hours. Hours are the same every day.
- **What format do the controllers read?** SPEC.md gives none, so the pack's bytes are our own.
- **Do several managers share a fleet?** Here one account is one fleet, in one city.

## What must always hold
1. Inside a pack's coverage, I can never ride faster than the zones allow, in any cell at any time.
2. A pack always fits my scooter's memory.
3. Outside the coverage, my scooter gets the fleet's default speed.
4. If my scooter has room for everything that's drawn nearby, it's slowed nowhere else.
5. A scooter is never shown as up to date unless it has reported the pack that it should have now.
6. The extra ground that I'm shown is exactly what the pack restricts beyond my zones.
7. No other fleet sees or changes my zones and scooters, and a scooter can only check itself in.
