# Notes

## Open questions
- **How does an arm move between two samples?** The spec doesn't say. Each joint is taken to turn
  at a steady rate. A controller that blends corners or follows splines has to be sampled closely,
  with the margin raised by what it may still stray.
- **Which arm should wait?** Both are tried, and the shortest delay wins. On a tie the second waits.
- **Is a gap of exactly the margin safe?** No: the spec says "above".

## Rules that must always hold
1. A motion is never called clear if two parts come within the margin at any moment, even between
   samples.
2. No stretch of time is passed over. Whatever isn't shown to be clear is reported as unsafe or is
   listed as unresolved.
3. The pairs that I declared are exempt, and no others, not even two links that share a joint.
4. Distances match a plain version within tolerance, even for parallel rods.
5. Nothing comes closer than the closest approach's lower bound, and the gap that's reported
   really occurs, between those parts at that time.
6. If I apply the start delay that I was given, the motion is clear.
