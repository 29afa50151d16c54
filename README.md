# contingent

A Stet package that checks plans with uncertain durations, and says when to act as they run.
