// Shared by the tests and the benchmarks. It's no part of what the package offers.

import teams { Length, Request }

// Asks for a team of just this size.
pub fn exactly(size: Size, length: Length? = none) -> Request {
  Request { minimum: size, preferred: size, length }
}
