// Checks the rules about speed. Each check compares two times on the same machine, and they run one
// after another, so that none slows the next. test/speed.sh builds and runs this.

import ./far_items
import ./idle_code
import ./routines
import ./short_ifs

fn main() {
  short_ifs.check()
  far_items.check()
  idle_code.check()
  routines.check()
}
