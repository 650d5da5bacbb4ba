// Laws about several calls. This file is only here for its proofs.

import ./numbering { Numbering, Route }

// Decoding a route's number gives that route back.
pub proof fn decode_undoes_encode(numbers: Numbering, route: Route) {
  require numbers.is_route(route)
  claim numbers.decode(numbers.encode(route)) == route

  if numbers.decode(numbers.encode(route)) is some(found) {
    numbering.numbers_differ(numbers, route, found)
  }
}

// No number below the count is left unused.
pub proof fn encode_undoes_decode(numbers: Numbering, number: Int) {
  require 0 <= number < numbers.route_count()
  claim numbers.decode(number) is some(route) and numbers.encode(route) == number
}
