# Notes

## Open questions about the spec
- **Who may drive the machine?** The spec names no accounts, so anyone who can reach the port may.
- **Does the field outlive the server?** The spec doesn't ask for that, so a restart gives a dry
  field, an empty map and a parked arm.
- **Is the wanted depth what leaves the pipe, or what stays on the ground?** It's taken as what
  leaves the pipe on each pass, as on a real machine. Wind and runoff then show as a shortfall.
- **How wide is a sprinkler's spray?** It's taken as a point, which waters only the patch below it.
  What the wind carries off lands on no patch.

## Rules that must always hold
1. A tower too far out of line stops both the motion and the water.
2. Sprinklers never run over an excluded patch, in either direction of travel.
3. The liters credited to the map, wind and runoff add up exactly to the meter's total.
4. Each patch gets its own depth, whatever its neighbors want.
5. A map is taken whole or not at all.
6. A datagram that comes twice or late never repeats a command or undoes a newer one.
