// What follows from the rules for an order.
part of job

// Whatever the order, the ship ends up floating the same way.
pub proof fn Job.every_order_ends_alike(self, order: [Action]) {
  claim if @is_solved_by(order) and not @all_actions().is_empty() { @is_safe_with(@all_actions()) }

  permutation_size(order, @all_actions())
  prove order[..order.size] == order
}

pub proof fn Job.pours_are_actions(self, pour: Pour) {
  claim @all_actions().count_of(:pour(pour)) == @pours.count_of(pour)
}

// In any order, she's never lighter than with no ballast and no cargo, or heavier than with all of
// both.
pub proof fn Job.weight_is_bounded(self, order: [Action], count: Int) {
  require is_permutation(order, @all_actions()), 0 <= count <= order.size
  claim @kilograms(order[..count]) >= @start.weight.units - @ballast_kilograms()
  claim @kilograms(order[..count]) <= @start.weight.units + @cargo_kilograms()

  part_is_bounded(order, count)
  prove taken_on(order) == taken_on(@all_actions())
  prove taken_off(order) == taken_off(@all_actions())
  prove taken_on(@all_actions()) == @cargo_kilograms()
  prove taken_off(@all_actions()) == @ballast_kilograms()
}

spec fn taken_on(actions: [Action]) -> Int { actions.sum(action => max(action.kilograms(), 0)) }

spec fn taken_off(actions: [Action]) -> Int { actions.sum(action => max(-action.kilograms(), 0)) }

proof fn part_is_bounded(order: [Action], count: Int) {
  require 0 <= count <= order.size
  claim -taken_off(order) <= order[..count].sum(action => action.kilograms()) <= taken_on(order)
}

// A discharge that came after a pour into its hold would have been left in it at that pour.
pub proof fn Job.holds_are_drained_first(self, order: [Action], earlier: Int, later: Int) {
  require @is_solved_by(order), 0 <= earlier < later < order.size
  claim if order[earlier] is :pour(pour) { not order[later].drains(pour.hold) }

  prove order[..earlier].count_of(order[later]) < order.count_of(order[later])
}

// If no name has a slip in it, two names with the same key are the same hold.
pub proof fn Job.like_holds_are_drained_first(self, order: [Action]) {
  require @is_solved_by(order), not @has_misspelled_hold()
  claim never_pumps_under_cargo(order)

  prove every later in 0..order.size {
    every earlier in 0..later {
      if order[earlier] is :pour(pour) { not order[later].drains(pour.hold) }
    }
  } by {
    @holds_are_drained_first(order, earlier, later)
  }
}

pub proof fn Job.ballast_wets_first_pour(self, pour: Pour) {
  claim every water in @ballast {
    if water.hold == pour.hold { @wets_cargo([], :pour(pour)) }
  }
}
