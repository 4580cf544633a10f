// The terms in which the claims describe a whole stream. The code never stores one.

pub data Reading { tick: Int, amount: Int }

pub spec fn total_of(readings: [Reading]) -> Int { readings.sum(reading => reading.amount) }
