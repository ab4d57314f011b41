import ./design { first_design }

fn regrowing(seed: u32) -> Design { Design { ..first_design().settled(seed), is_new: true } }

test "another tab's design is a step, unless it only has a seed that our new face could take" {
  (ours, theirs, is_step) = each(
    (regrowing(5), first_design().settled(5), false),
    (regrowing(5), first_design().settled(14), false),
    (regrowing(u32.max_value()), first_design().settled(0), false),
    (regrowing(5), first_design().settled(15), true),
    (regrowing(5), first_design().settled(4), true),
    (regrowing(5), Design { ..first_design().settled(6), finish: :berry }, true),
    (regrowing(5), regrowing(6), true),
    (first_design().settled(5), first_design().settled(6), true),
  )
  var steps = Steps(ours)
  steps.follow(theirs)
  expect steps.latest == theirs and steps.can_undo() == is_step
}
