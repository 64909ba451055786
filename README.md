# lockstep

A Stet package that keeps several unequal movers at matching progress.
