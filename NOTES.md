# Notes

## Open questions
- **What is in a reading?** The spec names only wave height. A reading here is a time and six
  measurements, 16 bytes in all. The library carries any values, and judges none.
- **Who numbers the readings?** Storage is the caller's, so the firmware keeps the count. If the
  numbers go backward, the shore can't tell a restart from a resend. It delivers the readings and
  counts on from there. So after a resend of old readings it may call some missing that it delivered
  earlier, and the earlier delivery stands.
- **How does advice reach the buoy?** Radios are the callers', so they carry its two numbers. Each
  frame says how it's protected, so advice that is lost or late confuses nobody.

## Rules that must always hold
1. **No wave height is invented.** A reading is delivered only if it passes its own check, under its
   own number.
2. **No gap is silent.** Each reading up to the last frame heard is delivered or reported missing.
3. **A burst that the protection covers costs no reading,** wherever in the frame it falls.
4. **A hopeless frame never takes a later good one with it.**
5. **The buoy never spends more than its byte budget,** and is told which readings didn't fit.
6. **The advice covers the bursts seen lately,** even those that beat the protection, and eases off
   when they stop.
7. **Nothing that arrives can crash the shore station,** and how it's cut into chunks changes nothing.
