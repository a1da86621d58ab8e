// The places on the shop floor that charts come from. They only change how a reading is written.
import ./rule { Reading }

// A reading of 1 is one step of the gauge's last digit, and `target` is in those steps too.
pub table Station | title: Str       | measure: Str    | unit: Str | target: Int | decimals: Size {
  gears           | "Gear hobbing"   | "Bore diameter" | "mm"      | 25_000      | 3
  bottles         | "Bottling"       | "Fill volume"   | "mL"      | 5000        | 1
  nuts            | "Wheel assembly" | "Nut torque"    | "N·m"     | 1200        | 1
  biscuits        | "Biscuit oven"   | "Baked weight"  | "g"       | 1800        | 2
  cells           | "Cell testing"   | "Open voltage"  | "V"       | 1600        | 3
  tablets         | "Tablet press"   | "Tablet weight" | "mg"      | 2500        | 1
}

// Charts are numbered from 1, and go round the stations in turn.
pub fn for_chart(number: Int) -> Station { Station.all[(number - 1).floor_mod(Station.all.size)] }

pub fn Station.figure(self, reading: Reading) -> Text {
  (steps, scale) = (@target + reading, 10.pow(@decimals))
  "{steps / scale}.{(steps % scale).zero_pad(@decimals)}"
}

// A reading as a distance from the center line, such as "+1.2σ".
pub fn in_sigmas(reading: Reading) -> Text {
  sign = if reading > 0 { "+" } else if reading < 0 { "−" } else { "" }
  "{sign}{reading.abs() / 10}.{reading.abs() % 10}σ"
}

expect Station.gears.figure(-31) == "24.969" and Station.gears.figure(4) == "25.004"
expect Station.biscuits.figure(7) == "18.07" and Station.bottles.figure(-1) == "499.9"
expect in_sigmas(-4) == "−0.4σ" and in_sigmas(31) == "+3.1σ"
expect for_chart(1) == :gears and for_chart(8) == :bottles
