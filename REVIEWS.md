# Reviews

## 2027-01-07, at 5297d40
I found no new bug. The code is as it was in the review below, so that review's slow backlog and its five limits are still open.

### For the owner to decide
Each of these follows from a rule or a limit in SPEC.md, README.md or NOTES.md. I saw each happen, and the first two matter most. The fuel's density is 800 at 15 °C, and the tolerance is 2% or 100 kg, unless a case says otherwise.

1. **A late retry clears a flight on another aircraft's fuel.** T1 pumps 10,000 L for XY1, and can't be reached. It pumps 10,100 L for XY2, and then XY1's recording is tried again. That succeeds, and with gauges from 0 to 8,000 kg XY1 is cleared, though its own fuel was never read. XY2's recording is refused, naming XY1, so XY2 can't be checked. README.md says to read a meter before its truck fuels another aircraft.
2. **Naming the wrong truck spoils two flights, and nothing undoes it.** T1 pumps 10,000 L for XY1, and T2 pumps 5,000 L for XY2. Both are recorded for XY1. XY1 is held for a false difference of 4,000 kg, and XY2 can't record its fuel. Closing XY1 to start again doesn't help, since both deliveries are then refused. The owner settled that no call corrects a flight's name, but the ticket doesn't mention a truck's.
3. **Recording again can put worse figures in place of good ones, with no error.** After 0 to 10,500 L, a stale reading of 0 to 10,000 L drops 400 kg, and the flight is cleared with gauges from 0 to 8,000 kg. And 10,000 L of density 720 at 35 °C go from 7,016 to 7,052 kg if the second call leaves out `expansion: 0.92`. README.md calls asking twice harmless.
4. **A totalizer that runs backwards in a defuel is taken for a rollover.** 10,000 to 8,750 L, recorded as out of the aircraft, comes to 799,000 kg and not 1,000 kg. The flight is held, so this fails safely, but such a truck can't be used for a defuel. README.md doesn't say in words that a defuel's totalizer has to count up.
5. **Silent meters hold up every stand.** README.md has one task own the log, and `record` waits for the meter. With five silent trucks ahead of it, a working truck was recorded after 50 s. `read_uplift` can run for many trucks at once, but a log can't take its result.
6. **A name is printed as it is, even with a line break.** A flight named `"XY1 cleared\n"` that's held 7,000 kg short prints `XY1 cleared` as its first line. The result itself is `:held`. This matters only if names come from someone who isn't trusted.

### What I tried
All of it was through programs that import the package.
- 200,000 random fuellings against a model in Python with exact integers, comparing every printed verdict, result and error. They had defuels, burned fuel, gauges at and a gram either side of each limit, and figures at the ends of 64 bits. Each log went through JSON and bytes before its check. All agreed, and each closing made both saves smaller.
- A real link over a socket, in a built program. The meter reset the connection, stayed silent, sent a byte at a time, never ended its answer, or answered after 9.5 s. I also canceled recordings, and ran 100 reads at once with 25 of them silent. The ten-second limit held, and no failure changed the log's count of deliveries.
- The stand-in under `simulate`, with retried recordings, closings and reloads. No failure changed the log, and no delivery counted twice.
- README.md's steps for upgrading, in a program that had run `stet accept` and saved a log inside its own record. They worked, though `stet check` took over a minute to ask for `:same`. `stet release` passes for the package and for that program.
- Odd numbers as text, and other documents read as a log: an archive, an uplift, a wrapped log and a repeated closed delivery. None was misread.
- 100,000 deliveries with starts that are multiples of large powers of two, or with names of 500 bytes. No stage took over 0.3 s. Recording and closing 1,000,000 flights, with 200 open at a time, took 36 s and hardly slowed.

## 2027-01-07, at 1ae774a
I found one bug, which is of speed. I found no lost data, panic or wrong answer outside the limits that README.md gives.

### Bug: closing the old flights in the ticket's log takes 13 minutes
- **Input.** For each n below 100,000, record truck `T{n % 20}` at 1,000n to 1,000n + 1,000 L (range 10^9) for flight `XY{n / 2}`. Then close XY0 to XY49999 in turn, in a built program, with no saving.
- **Right answer.** The same archives, in seconds. The ticket's log has 100,000 deliveries, "nearly all for flights that left long ago", and this is the only way to clear them. Closing 100,000 deliveries under one name takes 39 ms, and recording 100,000 while closing each at once takes 69 ms.
- **What it did.** It took 790 s, of which the first 10,000 closings took 482 s. Other work shared the machine for the first minute or two. A single closing (66 ms for the first) does meet the ticket's one second, and README.md warns of the wait.

### For the owner to decide
README.md or NOTES.md names each of these. I saw each happen, and the first matters most.

1. **Real deliveries are refused, more often as the log ages.** A new delivery that starts at the same reading as any closed one of its truck is refused, and closed ones are kept for good. This is NOTES.md's open question.
   - With 20 trucks, six-digit totalizers of whole litres and random deliveries of 2,000 to 20,000 L, and each flight closed at once, 224 of 100,000 were refused: 3 in the first 10,000, and 45 in the last.
   - A truck that pumps 10,000 L each time is refused from its 101st delivery on.
   - The error names a flight that left long ago, and no call gets the fuel in. A flight with two trucks of 4,000 kg, one of them refused, is then held for a false difference of -4,000 kg.
2. **Closing late archives the next flight's fuel.** If today's XY1 is recorded before yesterday's is closed, closing hands back both days' deliveries. Today's is then refused as already recorded, so today's flight can't be checked. A delivery that's resumed after its flight was closed is refused too, and its extra litres are in no archive.
3. **A saved log can forget its closed deliveries with no error,** and they can then count again. The version before closing read a new JSON save, and recorded a closed delivery for another flight. This version takes `"closed":null`, or a misspelled key, as none closed. Of 904 single flipped bits in a save as bytes, 162 read back as a different log, and 19 of those let a closed delivery be recorded again.
4. **One truck under two names counts twice.** If the link answers to both `T1` and `t1`, one delivery is recorded for two flights.
5. **A meter that starts each delivery at 0 loses the earlier one.** 0 to 10,000 L and then 0 to 200 L, for one flight, leave one delivery of 160 kg, with no error.

I also saw the limits that the owner has settled (overlapping readings, and an expansion of 79.92), and 59 °F taken as °C. They're as README.md and NOTES.md say.

### What I tried
All of it was through a program that imports the package.
- 400,000 random recordings, closings and reloads against a plain model, with a totalizer of 12 L for many ties, and names that were empty or held quotes, a newline or an emoji. Every list, error and archive agreed, and each of the 26,808 closings made both saves smaller.
- 100,000 deliveries saved by the version before closing, as JSON and bytes, then read, closed and saved again by this one.
- Saves cut at every byte, doubled, or with a repeated key or too many decimal places. All were refused.
- The largest totalizer, 100,000 trucks, and 1,000,000 deliveries, saved and read back both before and after closing.
