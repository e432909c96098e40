// Why a short decimal says the same of a chance without its trailing zeros.
part of chance

proof fn zeros_do_not_matter(long: Short, short: Short, part: Int, whole: Int) {
  require short.places <= long.places
  require short.digits * power(10, long.places - short.places) == long.digits
  claim if is_exactly(long, part, whole) { is_exactly(short, part, whole) }
  claim if is_just_above(long, part, whole) { is_just_above(short, part, whole) }

  big.exponents_add(10, short.places, long.places - short.places)
}
