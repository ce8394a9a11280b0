{
  "exhaust_capacity_lps": 1200
}
