# Notes

## Open questions
SPEC.md is silent on these. Each has an answer for now, which the study group should confirm.

- **Does wind exactly at the limit close the bridge?** Yes, which is the cautious reading.
- **What happens around a gap in the wind records?** A minute is closed or open only if it would be
  so whatever the wind did in the gap. Otherwise it's unknown. So a calm period that's running stays
  closed into a gap, and after a gap the bridge is unknown until a full calm period is on record.
- **Mean wind or gusts?** A record has one speed. Supply the measure that the limits are set for.
- **What is a ferry cancellation?** A stretch of time without service, from the cancelled departure
  to the next one that sailed, so that it can be compared with the bridge in hours.
- **Which vehicles are delayed?** Those that would have arrived in a closed minute, with each hour's
  traffic spread evenly. Nobody stays at home or drives around, and queues clear at once.

## Rules that must always hold
1. The bridge never reopens until the full calm period has passed.
2. Open, closed and unknown minutes add up exactly to the study period for each vehicle class.
3. Lowering a wind limit never reduces the closed time.
4. The bridge is closed whenever the wind is at the limit, and never without such a wind.
5. Missing weather is never counted as an open bridge.
6. Cutting by season and rush hour loses no closed minute and counts none twice.
