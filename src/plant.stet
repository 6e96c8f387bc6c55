// The test results that the plant hands out. Members can copy one, but can't make one up or
// change it, as if the plant had signed it.

// The serial tells apart two results that have the same text.
pub type TestResult { pub readonly serial: Size, pub readonly text: Frozen<Text> }

pub fn record(serial: Size, text: Str) -> TestResult {
  TestResult { serial, text: Frozen.of(copy text) }
}
