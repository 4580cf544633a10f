// Saves that releases have written, for the other tests to open. Users have saves like these, so
// never change them, and add another for each new format.
import codec

fn from_hex(lines: [Str]) -> List<u8> { codec.from_hex(lines.join("")) else panic("it's hex") }

// This is in format 1, of durations 3, 1 and 100, and rates 5 and 0. It has the largest Int at
// ticks -4 and -3, the smallest at -2, and then 7:300 and 8:-2.
pub const format_1: List<u8> = from_hex([
  "5355535441494e440000000100000000000000d786ed44997ddf8fb692bea0d5a1ed022c01feff822d9645e462",
  "001f28010000000000800508a3023814add283df8f2d96d5a1211ffeffffffffffff7f230383df8f2d96d5a123",
  "1fffffffffffffff7f2301e01864a202eaa2a9c882f26bff6e2262001ff4ffffffffffffff844c2a0d2ce432bf",
  "622262001ff4ffffffffffffff0562001f0f0100000000008082f26bff6e2262001ffeffffffffffffff844c2a",
  "0d2ce432bf622262001ffeffffffffffffff0062001f280100000000008023a0535387",
])

// This is in format 1, of duration 2, rate 3, and 0:6, 1:6 and 4:1.
pub const before_estimates: List<u8> = from_hex([
  "5355535441494e4400000001000000000000005b86ed44997ddf8fb692bea0d5a14101822d9645e40d0304a102",
  "3814add283df8f2d96d5a1010c0002a102eaa2a9c882f26bff6e0106844c2a0d2ce432bf6201060304001419cf",
  "58",
])

// This is `before_estimates` in format 2.
pub const saved_again: List<u8> = from_hex([
  "5355535441494e4400000002000000000000005e87ed44805f997ddf8fb692bea0d5a1410100822d9645e40d03",
  "04a1023814add283df8f2d96d5a1010c0002a102eaa2a9c882f26bff6e0106844c2a0d2ce432bf620106030400",
  "76afe615",
])

// This is in format 2, of durations 3 and 1, and rates 5 and 0. It has estimates of the largest Int
// at ticks -4 and -3, and then 7:300 and 8:-2.
pub const format_2: List<u8> = from_hex([
  "5355535441494e4400000002000000000000009687ed44805f997ddf8fb692bea0d5a1ed022c01feff02822d96",
  "45e462011928010408a2023814add2e00383df8f2d96d5a107192c010701a202eaa2a9c882f26bff6e07620119",
  "1b01844c2a0d2ce432bf62076201191b0105620119140182f26bff6e076201192a01844c2a0d2ce432bf620762",
  "01192a0100620119280123a608accf",
])

// This is in format 2, of duration 2, rate 3, and 0:6 and 1~6.
pub const ends_with_estimate: List<u8> = from_hex([
  "5355535441494e4400000002000000000000005487ed44805f997ddf8fb692bea0d5a14001822d9645e40c0201",
  "a1023814add2e002a102eaa2a9c882f26bff6e0106844c2a0d2ce432bf6201060306007b934f71",
])
