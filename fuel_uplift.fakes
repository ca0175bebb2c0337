// A stand-in for the trucks' meters. A test that says `with fuel_uplift` gets one with no trucks,
// and sets it up through the port's name, as in `Meter.add_truck("T1")`.
import sim

pub type Fault =
  | unreachable
  | still_pumping
  | meter_fault(Int)
  | silent  // The caller waits until the link's time limit.
  | garbled

data QueuedFault { fault: Fault, times: Size } where times > 0

pub shared type FakeMeter {
  readings: Map<Text, Reading> = Map(),
  faults: Map<Text, Deque<QueuedFault>> = Map(),
}

pub fn FakeMeter.new() -> FakeMeter { FakeMeter {} }

with Meter = replaceable(FakeMeter.new())

// Adds a truck whose latest delivery was of nothing. To make its totalizer wrap, start it near its
// range.
pub fn FakeMeter.add_truck(
  edit self,
  truck: Str,
  totalizer: Litres = 0,
  range: Litres = 1_000_000,
  density: Density = 800,
  temperature: Celsius = 15,
) {
  require 0 <= totalizer < range

  @set_reading(truck, Reading {
    totalizer: Totalizer { before: totalizer, after: totalizer, range },
    density,
    temperature,
  })
}

// Makes a new delivery, which starts where the truck's last one ended. As on a real meter, nothing
// records how often the totalizer wrapped.
pub fn FakeMeter.pump(edit self, truck: Str, volume: Volume) {
  edit reading = @readings.get(truck) else panic("add a truck before pumping from it")
  Totalizer { after: start, range, .. } = reading.totalizer
  if range <= 0 {
    panic("set a reading whose range is positive before pumping")
  }

  // The sum may not fit in 64 bits until it has wrapped, and a chosen reading may be negative.
  end = (i128(start.units) + i128(volume.units)).floor_mod(i128(range.units))
  reading.totalizer = Totalizer { before: start, after: Litres.units(Int(end)), range }
}

// Has a truck's meter give exactly this reading, even an impossible one. The truck may be new.
pub fn FakeMeter.set_reading(edit self, truck: Str, reading: Reading) { @readings[truck] = reading }

// Makes the next reads of a truck fail, after any faults that are already waiting for it.
pub fn FakeMeter.fail_next(edit self, truck: Str, fault: Fault, times: Size = 1) {
  if times > 0 {
    @faults.get_or_insert(truck, Deque()).push_back(QueuedFault { fault, times })
  }
}

fn FakeMeter.pop_fault(edit self, truck: Str) -> Fault? {
  edit waiting = @faults.get(truck) else return none
  QueuedFault { fault, times } = try waiting.pop_front()
  if times > 1 { waiting.push_front(QueuedFault { fault, times: times - 1 }) }
  fault
}

pub FakeMeter is Meter {
  fn read(edit self, truck: Str) -> Meter.read {
    if @pop_fault(truck) is some(fault) { return answer_with(fault) }

    reading = @readings.get(truck) else return :unknown_truck

    // This only happens inside `simulate`, which adds lost and late answers by itself.
    if sim.should_fail("reach the meter") { return :unreachable }

    :ok(reading)
  }
}

fn answer_with(fault: Fault) -> Meter.read {
  match fault {
    :unreachable => :unreachable
    :still_pumping => :still_pumping
    :meter_fault(code) => :meter_fault(code)
    :garbled => :malformed
    :silent => {
      Sim.delay(1h.ms())
      :unreachable
    }
  }
}
