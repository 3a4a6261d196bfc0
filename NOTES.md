# Notes

## Open questions
- **What should happen where no boundary can be established?** In a file of four-line records a few
  lines always settle it, so a place that stays in doubt is damaged. The whole plan is refused there,
  and the cut isn't moved past the damage, since a plain read couldn't confirm that plan.
- **Should the plain read always run?** It costs a read of every byte, which the search near each cut
  exists to avoid, so it runs only with `--verify`. Without it, damage far from every cut isn't seen.
- **Do pairs ever come interleaved in one file?** The spec only has a companion file. The records of
  a single file are taken to be independent, and a cut may fall between any two.

## Rules that must always hold
1. Every record lands whole in exactly one shard.
2. A quality line that begins with `@` is never taken for the start of a record.
3. A boundary that remains ambiguous is never used for a cut.
4. Paired records always go to the same job.
5. No shard is larger than its even share of the file by as much as one record.
6. A run that finds something wrong prints no plan, and no run changes a file.
