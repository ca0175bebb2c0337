# Reviews

## 2027-01-07, at 1ae774a
I found one bug, which is of speed. I found no lost data, panic or wrong answer outside the limits that README.md gives.

### Bug: closing the old flights in the ticket's log takes 13 minutes
- **Input.** For each n below 100,000, record truck `T{n % 20}` at 1,000n to 1,000n + 1,000 L (range 10^9) for flight `XY{n / 2}`. Then close XY0 to XY49999 in turn, in a built program, with no saving.
- **Right answer.** The same archives, in seconds. The ticket's log has 100,000 deliveries, "nearly all for flights that left long ago", and this is the only way to clear them. Closing 100,000 deliveries under one name takes 39 ms, and recording 100,000 while closing each at once takes 69 ms.
- **What it did.** It took 790 s, of which the first 10,000 closings took 482 s. Other work shared the machine for the first minute or two. A single closing (66 ms for the first) does meet the ticket's one second, and README.md warns of the wait.

### For the owner to decide
README.md or NOTES.md names each of these. I saw each happen, and the first matters most.

1. **Real deliveries are refused, more often as the log ages.** A new delivery that starts at the same reading as any closed one of its truck is refused, and closed ones are kept for good. This is NOTES.md's open question.
   - With 20 trucks, six-digit totalizers of whole litres and random deliveries of 2,000 to 20,000 L, and each flight closed at once, 224 of 100,000 were refused: 3 in the first 10,000, and 45 in the last.
   - A truck that pumps 10,000 L each time is refused from its 101st delivery on.
   - The error names a flight that left long ago, and no call gets the fuel in. A flight with two trucks of 4,000 kg, one of them refused, is then held for a false difference of -4,000 kg.
2. **Closing late archives the next flight's fuel.** If today's XY1 is recorded before yesterday's is closed, closing hands back both days' deliveries. Today's is then refused as already recorded, so today's flight can't be checked. A delivery that's resumed after its flight was closed is refused too, and its extra litres are in no archive.
3. **A saved log can forget its closed deliveries with no error,** and they can then count again. The version before closing read a new JSON save, and recorded a closed delivery for another flight. This version takes `"closed":null`, or a misspelled key, as none closed. Of 904 single flipped bits in a save as bytes, 162 read back as a different log, and 19 of those let a closed delivery be recorded again.
4. **One truck under two names counts twice.** If the link answers to both `T1` and `t1`, one delivery is recorded for two flights.
5. **A meter that starts each delivery at 0 loses the earlier one.** 0 to 10,000 L and then 0 to 200 L, for one flight, leave one delivery of 160 kg, with no error.

I also saw the limits that the owner has settled (overlapping readings, and an expansion of 79.92), and 59 °F taken as °C. They're as README.md and NOTES.md say.

### What I tried
All of it was through a program that imports the package.
- 400,000 random recordings, closings and reloads against a plain model, with a totalizer of 12 L for many ties, and names that were empty or held quotes, a newline or an emoji. Every list, error and archive agreed, and each of the 26,808 closings made both saves smaller.
- 100,000 deliveries saved by the version before closing, as JSON and bytes, then read, closed and saved again by this one.
- Saves cut at every byte, doubled, or with a repeated key or too many decimal places. All were refused.
- The largest totalizer, 100,000 trucks, and 1,000,000 deliveries, saved and read back both before and after closing.
