import json

test "sharing is off in the usual terms, and in terms from before it existed" {
  earlier = `{"hourly_rate":60.00,"minimum_period":120,"billing_step":15,"solo_limit":60,"sufficient_break":15}`
  expect json.decode<Terms>(earlier) == usual_terms and not usual_terms.shares_fees
}
