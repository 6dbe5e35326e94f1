# Notes

## Open questions
- SPEC.md speaks of "the stated clock tolerance" and states none. We take it to be that every bit of
  a reply is sent at 18,000 to 22,000 bit/s, and that its longest bit is at most 5% longer than its
  shortest.
- Should a part be blamed for wandering, if its replies still decode? We don't blame it. Its rate is
  only measured as an average over a reply's first eight pulses and over its last eight, so
  `--drift motor=-11`, whose last bits are at about 17,800 bit/s, is called healthy.
- What is "a clean wire"? We take it to be one that falls at once and rises in a steady time of up
  to 10 us, with each edge within 0.25 us of that. The echo asks less: it would pass a wire whose
  falls lag by several microseconds, or whose rises vary by that much, and a reply that such a wire
  spoiled would be put down to the part. Falls that lag by 4 us get a collision reported at every
  address. No option makes the simulated cable do that, but real hardware would need it mended.
- How long is "while the tester's own echo is failing"? We take the safer reading: one failed echo
  anywhere in a run, and no part is blamed for anything in that run. So a bicycle with both a bad
  wire and a dead part takes two runs, with the wire mended in between.
- How rare a short must be found? A run ends by watching the wire for 50 ms low and 50 ms high. We
  chose that to outlast the simulated chafe, which touches at least every 30 ms. A rarer short could
  still miss every echo, and a reply that it spoiled would be put down to the part.

## Rules that must always hold
1. On a clean wire, any reply within the clock tolerance decodes exactly.
2. A part is never blamed for silence while the tester's own echo is failing.
3. Every diagnosis cites the polls that support it, once each, and the report prints every one.
4. A bicycle is never called healthy if a poll went wrong, nor faulty if none did.
5. Nothing on the wire can crash the decoder or make it use more memory.

## Other rules
- A finding with fewer than three polls is only SUSPECTED, and its advice is to test again.
- A short is put down to ground or to the supply only if the wire never moved in the whole run.
  Any other short "comes and goes".
- Edges are called slow only if a poll's rises all take the same time, within 10%, and one takes
  over 10 us. If the run also shows a short, they all have to, or the poll counts toward the short.
- If the last two or more parts on the cable never answer, the cable is blamed and they aren't.
- Garbled replies count toward a collision if more of that part's replies were out of step.
- Noise on the edges can put a measured rate out by 30 bit/s, and the part gets the benefit of that
  doubt. So a measured rate is allowed from 17,970 to 22,030 bit/s.
- A part has 1.2 ms after the request to begin its reply.
- A reply that wanders by more than 5% is still good if it decodes, and both of its measured rates
  are allowed.
- If `--rate` or `--drift` names a part twice, the last one counts. A twin has none of its part's
  faults.
