// Gathers the package's rules that take several calls to state, so that `stet prove` and a release
// prove them. A rule about one call is a claim at the top of that function.

part claims/even_out_rules, claims/split_rules, proofs/split_rules
