# Notes

## Open questions
SPEC.md is a short brief. These are the guesses that the owner should confirm before a first real run.
- **Are the recorders' clocks on UTC?** A recording's start is read from its file name, as UTC. Local time there would protect the wrong recordings.
- **Do the tide readings measure the current?** They're taken to give its speed and direction, and not the water's height.
- **Does "balanced" mean equal numbers?** Each combination of conditions keeps the same number of recordings, as far as it has them. The weights restore the true proportions.
- **Are these the right classes?** Strength changes at 0.5, 1.5, 2.5 and 3.5 m/s. Direction is flood or ebb. Winter is December to February, and so on, whatever the year.

## Rules that must always hold
1. A recording that overlaps a protected period is never removed, even if the budget can't be met.
2. Every observed combination of conditions keeps at least one recording.
3. The survivors' whole-number weights add up exactly to the number originally recorded.
4. A month that was thinned is never taken for a complete one, and no recording is counted twice.
5. The draw is fair: on average, every recording ends up with a weight of one, whatever its size or age.
6. Nothing is removed until its weight is safely on disk, so a crash or a power cut loses no count.
7. Only recordings are removed, and a plan changes nothing.
