# Notes

## Open questions
- **Where do empty buckets go?** SPEC.md has people "walk back to take the next bucket", so they walk
  back empty-handed, and the source never runs out of buckets.
- **What does a slow stretch do?** It cuts everyone's speed to the same percentage, in both
  directions. Stairs that are slower up than down can't be described.
- **Is the handover time each person's own?** There's one for the whole crew, and it stops both people.

## Rules that must always hold
1. Nobody passes anybody, and nobody leaves the route.
2. Nobody holds more than one bucket.
3. Buckets filled always equal buckets emptied plus those being carried.
4. A bucket is only filled at the source, only emptied at the far end, and only changes hands between
   two neighbors who stand at the same spot.
5. The recommended lineup delivered the most among those tried, and all were tried with the same
   people for the same time.
6. The picture shows the run that the report describes.
