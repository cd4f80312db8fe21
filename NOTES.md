# Notes

## Open questions about the spec
- **What does the simulator's console speak?** The spec doesn't say. We assume one line for each
  command, acknowledged by one line, in order. A profile gives the words.
- **Should the first press move the arm?** We say no. One press looks just like the front of a
  backlog, and a tap would run on for the keyboard's whole delay before it repeats. So the arm
  starts only once the key is repeating, which is about half a second after it goes down.
- **Is "how far" a time or a distance?** The report gives both. The distance is the time at the
  speed that the profile states, since we can't count on a console to print positions.

## Rules that must always hold
1. The arm moves only while I hold its key. When I let go, it's told to stop within two repeats and
   50 ms.
2. A backlog of old repeats never starts or prolongs a movement.
3. The arm never starts in any direction, least of all the opposite one, until the console has
   confirmed that it stopped.
4. A stop that isn't acknowledged is followed by the interrupt key, and then by a hang-up.
5. After an unacknowledged stop, no movement key does anything until I deliberately reset.
6. However the session ends, the arm isn't left moving.
7. The report lists every movement, and never shows an unconfirmed stop as confirmed.
