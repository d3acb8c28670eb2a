// The largest fix, in the six versions that the team has. slow/ tries as many as are allowed.
import ./support/largest_fix

fn main() { largest_fix.run(6) }
