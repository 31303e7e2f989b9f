// A calculation for the scripts, whose table is one number.

// The result depends on the data of every task below, and on the order of the inputs.
pub fn digest(data: Int, inputs: [Int]) -> Int {
  var hash = data
  for input in inputs { hash = (hash * 31 + input * input) % 1_000_000_007 }
  hash
}
