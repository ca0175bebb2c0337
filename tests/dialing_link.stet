// A link that keeps state and opens a connection, as a real one must. It's outside a test module
// because providers there aren't held to the port's modifiers.
import fuel_uplift { Meter }
import net { Net }

type DialingLink { has_dialed: Bool = false }

DialingLink is Meter {
  fn read(edit self, _truck: Str) -> Meter.read {
    @has_dialed = true
    match Net.connect("meter.example", 4001) {
      :ok(_) => :still_pumping
      :refused(_) | :denied | :too_many | :malformed => :unreachable
      :timed_out => :timed_out
      :canceled => :canceled
    }
  }
}
