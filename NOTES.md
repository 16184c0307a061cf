# Notes

## Open questions
- **Should fades be checked?** The spec says "each cue", so only finished looks are. A fade in which
  one look is up before the last is down can draw more than either. A crew can list such a moment as
  a cue of its own.
- **Should the neutral be checked?** The spec names the three phases, so only they are. Dimmers can
  load a neutral more than any phase, and the crew's tables say nothing about harmonics.

## Rules that must always hold
1. Every connected load is counted exactly once at each point upstream, on each phase that it uses,
   and nowhere else.
2. A fixture that draws power while dark is counted while dark.
3. A circuit is limited by its weakest part: no rig passes if any breaker, cable, connector or box
   carries more than its reduced rating in any cue.
4. The cue that's named at an overload is the worst one there.
5. A suggested move never creates an overload in any cue, and never makes one worse, whichever of
   the other suggested moves are made.
6. No rig passes with a plug that can't be plugged in, or a fixture that gets the wrong voltage or
   loses too much of it on the way.
7. A slip in the paperwork is refused, and never makes a load vanish.
