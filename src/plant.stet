// The test results that the plant hands out. Members can copy one, but can't make one up or
// change it, as if the plant had signed it.

// The serial counts from 0 in the plant's order, and tells apart two results with the same text.
pub type TestResult { pub readonly serial: Size, pub readonly text: Frozen<Text> }

pub fn record(serial: Size, text: Str) -> TestResult {
  TestResult { serial, text: Frozen.of(copy text) }
}

// Its place in the plant's order.
pub fn TestResult.number(self) -> Int { @serial + 1 }
