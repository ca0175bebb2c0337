// Helpers for the tests that save a log or an uplift, and read it back. There are no tests here.
import bytes { Anywhere, Bytes }
import codec
import fuel_uplift { Density, Expansion, FuelLog, Kilograms, Litres, Reading }
import json { Json }

pub type Format = as_json | as_bytes

// One value as it's saved in each format. The bytes are in hex.
pub data Save { json: Text, hex: Text }

pub fn save<T: Json + Bytes<Anywhere>>(value: T) -> Save {
  Save { json: json.encode(value), hex: codec.hex(bytes.encode(value)) }
}

// Returns none if the save is refused.
pub fn try_load<T: Json + Bytes<Anywhere> + Owned>(saved: Save, format: Format) -> T? {
  match format {
    :as_json => json.try_decode<T>(saved.json)
    :as_bytes => bytes.try_decode<T>(from_hex(saved.hex))
  }
}

pub fn load_log(saved: Save, format: Format) -> FuelLog {
  try_load<FuelLog>(saved, format) else panic("a log that was saved reads back")
}

pub fn read_back(log: FuelLog, format: Format) -> FuelLog { load_log(save(log), format) }

pub fn from_hex(hex: Str) -> List<u8> { codec.from_hex(hex) else panic("that's hex") }

// Returns why this JSON is refused as a T.
pub fn complaint<T: Json + Owned>(saved: Str) -> Text {
  _ = json.decode<T>(saved) catch e { return "{e}" }
  "no complaint"
}

// This has the fields of an Uplift, and none of its rules.
pub data RawUplift is Json, Bytes {
  reading: Reading,
  expansion: Expansion,
  volume: Litres,
  density: Density,
  mass: Kilograms,
}
