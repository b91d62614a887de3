# Notes

## Open questions
- **What is a dry day?** The spec speaks of true zeros, so it's a day measured at 0.0 mm. Monsoon
  services often count anything under 2.5 mm, which `--dry-below 2.5` gives.
- **Is a stretch of missing days, with no measured dry day in it, a dry spell?** Taken as no, since
  it would look like a drought. Its days are in the list to request again.
- **Does a reading that fell back to the earlier copy still count?** Taken as yes. It's also requested
  again, since a correction to it may have been lost.
- **Is a district's total a sum or an average?** Taken as the sum over its gauges.
- **Do stations open and close, and can a reading be withdrawn?** Taken as no. Every station owes a
  reading for every day that a report asks about, and a reading can only be replaced by another.

## Rules that must always hold
1. A hole or a damaged cell never counts as a dry day, and a true zero always does.
2. An interrupted correction leaves the old reading or the new one.
3. A reading that the archive has accepted isn't lost in a later crash, or with one of its two copies.
4. Each dry spell is reported with its shortest and longest possible length, given the missing days.
5. A district's total has only measured rain in it, and isn't called exact if a day is missing.
6. Every day that's missing or in doubt is requested again, and no other day is.
