// The work that a search may still do. It can't be copied, and only `spend` can change it, so
// whatever has been spent is gone for good.

pub unique type Budget { pub readonly left: Size }
  claim every method { @left <= old @left }

pub fn Budget.new(units: Size) -> Budget {
  claim result.left == units

  Budget { left: units }
}

// Returns false if what's left doesn't cover the work.
pub fn Budget.spend(edit self, work: i128) -> Bool {
  require work >= 0
  claim result == (work <= old @left) and @left == old @left - if result { work } else { 0 }

  @left = Size.of(@left - work) else return false
  true
}
