// Keeps the greatest total ever sustained over each of many durations, and works out the burst
// allowance that the stream would need at each candidate rate.

pub module
