// The largest fix, in as many versions as may be supported. It's run as the scripts in test/ are:
// from an empty folder, with the built server in PROGRAM, a free port in PORT and its address in
// URL.
import ../test/support/largest_fix

fn main() { largest_fix.run(20) }
