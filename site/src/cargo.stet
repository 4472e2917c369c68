// The ports, and the containers that are bound for them.

// The ship calls at the ports in this order. Each is named for the color of its containers.
pub table Port | title: Str {
  redcliff     | "Redcliff"
  goldsand     | "Goldsand"
  greenholm    | "Greenholm"
  bluehaven    | "Bluehaven"
  violet       | "Port Violet"
}

// The number that's painted on this port's containers.
pub fn Port.number(self) -> Int { Int(self) + 1 }

pub const max_length = 4

// A container is one cell high, and a whole number of cells long.
pub type Length = Int where 1 <= it <= max_length

pub data Container { id: Int, port: Port, length: Length }
