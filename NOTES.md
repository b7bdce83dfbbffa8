# Notes

## Open questions
The spec is a short brief. These are the choices that its owner is most likely to want a say in.

- **How does traffic slow a road?** The spec gives no formula. Every road follows the standard
  curve of the US Bureau of Public Roads, with its usual constants of 0.15 and 4.
- **What is "room for improvement"?** It's the relative gap: the share of all driving time that
  would be saved if every driver had the quickest route at today's delays.
- **Is a trip to a place that no road touches a mistake?** It's reported as unreachable, and
  isn't refused, so a misspelled district shows up in the list of unreachable journeys.

## Rules that must always hold
1. Every trip is either routed, all the way from its origin to its destination, or reported as
   unreachable. A trip is only called unreachable if no open route exists.
2. A closed road carries nothing, in either direction.
3. The flows are identical at any thread count.
4. The traffic is called settled only when the room for improvement, measured on the very flows
   that are reported, is below the planner's tolerance.
5. Shifting traffic between routes never makes or loses a vehicle, or any fraction of one.
6. A reported journey time is that of the quickest open route, at the reported delays.
