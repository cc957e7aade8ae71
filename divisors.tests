// Tests the one thing that the proofs take on trust, which is `big_gcd_is_right`.
import random

fn euclid(a: Nat, b: Nat) -> Nat {
  var larger = copy a, smaller = copy b
  while larger.div_rem(smaller) is some(division) {
    (larger, smaller) = (smaller, division.remainder)
  }

  larger
}

// Random numbers seldom share much, so this multiplies both by a common factor.
fn check_gcd(a_part: Nat, b_part: Nat, common: Nat) {
  (a, b) = (a_part.mul(common), b_part.mul(common))
  expected = euclid(a, b)
  expect a.gcd(b) == expected and b.gcd(a) == expected
}

test "big's gcd agrees with Euclid's" (a: List<u64>, b: List<u64>, common: List<u64>) {
  check_gcd(Nat.from_limbs(a), Nat.from_limbs(b), Nat.from_u64(1))
  check_gcd(Nat.from_limbs(a), Nat.from_limbs(b), Nat.from_limbs(common))
}

fn random_number(edit rng: random.Rng, bytes: Size) -> Nat {
  Nat.from_bytes(List.filled_by(bytes, _ => u8(rng.below(256))))
}

test "big's gcd agrees with Euclid's on long numbers, and on those of very different lengths" {
  var rng = random.new(1)
  a = random_number(edit rng, each(0, 8, 9, 17, 1000))
  b = random_number(edit rng, each(0, 8, 16, 1000))
  check_gcd(a, b, random_number(edit rng, each(1, 9, 1000)))
}

fn ones(bits: Size) -> Nat { Nat.from_u64(1).shl(bits).to_integer().sub_int(1).magnitude }

test "big's gcd is right where every bit is set" {
  // The gcd of 2^m - 1 and 2^n - 1 is 2^gcd(m, n) - 1.
  (m, n) = (each(63, 64, 65, 128, 6400), each(64, 127, 192, 4160, 100_800))
  expect ones(m).gcd(ones(n)) == ones(m.gcd(n))
}
