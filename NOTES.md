# Notes

## Open questions
The spec is silent on these. Each says what the service does for now.
- **Who says where a visitor is?** The request names its region and use, and the service believes it. A site that has to enforce a region should set it in front of the service.
- **When does a day end?** At midnight UTC, in every region.
- **What does "circa" mean?** Any margin that the service chose could be too short, so it refuses "c. 1920". The cataloger gives a range.
- **Should editing a released record take it down?** It doesn't. Visitors get the approved revision until another is approved. If a cataloger finds a new claim to a work, they can withdraw the release at once.

## Rules that must always hold
1. Nothing is shown unless every layer in it permits that use, in that region, at that size.
2. However an uncertain date turns out, no work was shown too early or for too long.
3. When a permission expires, access stops at once.
4. Each required credit appears exactly once.
5. Visitors get only what a rights officer approved, and only an officer sets the protection periods.
6. No opening or expiration takes the staff by surprise.
