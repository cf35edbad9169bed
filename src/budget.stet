// How much more work a check may do. Each zone that's kept and each case that's listed costs one.

pub type Budget { pub readonly left: Size }

pub data OutOfBudget {}

pub fn Budget.new(size: Size) -> Budget { Budget { left: size } }

pub fn Budget.spend(edit self) {
  claim fails == (old @left == 0)
  claim if succeeds { @left == old @left - 1 }

  if @left == 0 { fail OutOfBudget {} }
  @left -= 1
}
