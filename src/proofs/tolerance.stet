part of tolerance

proof fn share_is_within(limit: F64, share: F64) {
  require 0.0 <= limit <= 100.0, -1.0 <= share <= 1.0
  claim (limit * share).abs() <= limit

  product_keeps_order(limit, -1.0, share)
  prove identical(limit * -1.0, -limit)
}

proof fn product_keeps_order(factor: F64, low: F64, high: F64) {
  require 0.0 <= factor <= 100.0, -1.0 <= low <= high <= 1.0
  claim factor * low <= factor * high
}
