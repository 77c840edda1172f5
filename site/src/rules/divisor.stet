// The greatest common divisor, with the facts about it that the proofs about segments need. The
// prelude has one too, but no lemmas about it.

pub fn gcd(a: Size, b: Size) -> Size {
  claim (result == 0) == (a == 0 and b == 0)
  claim result <= max(a, b)
  claim terminates
  decreases b

  if b == 0 { a } else { gcd(b, a % b) }
}

pub proof fn divides_both(a: Size, b: Size) {
  require a > 0 or b > 0
  claim a == a / gcd(a, b) * gcd(a, b) and b == b / gcd(a, b) * gcd(a, b)
  decreases b

  if b > 0 {
    divides_both(b, a % b)
    divisor = gcd(a, b)
    quotient = a / b * (b / divisor) + a % b / divisor
    prove a == quotient * divisor
  }
}

// Pairs that are in the same proportion have the same lowest terms.
proof fn same_lowest_terms(a: Size, b: Size, c: Size, d: Size) {
  require (a > 0 or b > 0) and (c > 0 or d > 0) and a * d == b * c
  claim a / gcd(a, b) == c / gcd(c, d) and b / gcd(a, b) == d / gcd(c, d)
  decreases b

  if b > 0 {
    // Euclid's algorithm takes the same step for both pairs.
    prove d > 0
    division_is_unique(c, d, a / b, c - a / b * d)
    same_lowest_terms(b, a % b, d, c % d)
    divides_both(b, a % b)
    quotient = a / b * (b / gcd(a, b)) + a % b / gcd(a, b)
    division_is_unique(a, gcd(a, b), quotient, 0)
    division_is_unique(c, gcd(c, d), quotient, 0)
  }
}

// Adding pairs that are in the same proportion keeps the lowest terms, and adds the divisors.
pub proof fn proportional_pairs_add(a: Size, b: Size, c: Size, d: Size, e: Size, f: Size) {
  require (a > 0 or b > 0) and (c > 0 or d > 0) and a * d == b * c
  require e == a + c and f == b + d
  claim a / gcd(a, b) == e / gcd(e, f) and b / gcd(a, b) == f / gcd(e, f)
  claim c / gcd(c, d) == e / gcd(e, f) and d / gcd(c, d) == f / gcd(e, f)
  claim gcd(a, b) + gcd(c, d) == gcd(e, f)

  same_lowest_terms(a, b, e, f)
  same_lowest_terms(c, d, e, f)
  divides_both(a, b)
  divides_both(c, d)
  divides_both(e, f)
}
