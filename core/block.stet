// Numbers whose last digits are free to be anything, which `check` follows as one.

import ./rule { Digits }

// The numbers that differ from `digits` only in their last `free` digits. Zeros stand in for those,
// so `digits` is the block's first number.
pub data Block { digits: Digits, free: Size } where free <= digits.size

// The numbers of this length that begin with a prefix.
pub fn Block.new(prefix: Digits, length: Size) -> Block {
  require prefix.size <= length
  claim result.digits.size == length and result.digits.size == prefix.size + result.free

  free = length - prefix.size
  Block { digits: prefix + "0".repeat(free), free }
}

// The digits that all of its numbers begin with.
pub fn Block.prefix(self) -> Str { @digits[..@digits.size - @free] }

// A block splits into a part for each of these.
pub const ten_digits: [u8] = "0123456789"

// The numbers whose first free digit is this one.
pub fn Block.part(self, digit: u8) -> Block {
  require @free > 0, digit is '0'..='9'
  claim result.digits.size == @digits.size

  at = @digits.size - @free
  var digits: Text = ""
  digits.reserve(@digits.size)
  digits.add(@digits[..at])
  digits.push(digit)
  digits.add(@digits[at + 1..])
  Block { digits, free: @free - 1 }
}
