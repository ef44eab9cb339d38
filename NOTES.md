# Notes

## Open questions about the spec
- **What if back-calculation would take the integrator out of its clamp?** Both rules can't hold then. The clamp wins, and the integrator stops at its edge.
- **In what order does a step work?** It integrates and clamps, forms the output, and then back-calculates and clamps again. Firmware that adds both terms before a single clamp gives other numbers while its integrator is at the clamp.
- **Is the Q format only for the gains?** The gains have one format, and the speeds, the command and the integrator have another. They may be the same.

## Rules that must always hold
1. After every step, the integrator is inside its clamp.
2. The motor is never sent a command outside the output range.
3. When the output saturates, the integrator is reduced by the excess times the back-calculation gain, as far as its clamp allows. Otherwise back-calculation leaves it alone.
4. No product or sum in the controller overflows 64 bits, whatever the gains and speeds.
5. Every right shift rounds half away from zero.
6. Every step where the output saturated is marked in the picture.
7. The same inputs and seed give the same traces.
