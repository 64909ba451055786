// Keeps several unequal movers at matching progress.

pub module
