// Keeps count of how a question divides some rows, class by class.
import ./costs { Cost }

// The number of rows of each class, with their total.
pub type Counts { pub readonly by_class: List<Int>, pub readonly size: Int = 0 }
  claim @size == @by_class.sum()

pub fn Counts.new(class_count: Size) -> Counts {
  claim result.size == 0 and result.by_class.size == class_count
  claim every count in result.by_class { count == 0 }

  Counts { by_class: List.filled(class_count, 0) }
}

pub fn Counts.change(edit self, class: Size, change: Int) {
  claim class < @by_class.size and @size == old @size + change
  claim @by_class == (old @by_class).with_item_at(class, (old @by_class)[class] + change)

  @by_class[class] += change
  @size += change
}

// The counts, if each row stood there as many times as its class weighs.
pub spec fn weighed(counts: [Int], weights: [Cost]) -> [Int] {
  range_list(0, min(counts.size, weights.size)).map(class => counts[class] * weights[class])
}

pub spec fn sum_of_squares(counts: [Int]) -> Int { counts.sum(count => count * count) }

// The sum of some weighed counts, and of their squares.
pub data Sums { weight: Int = 0, squares: i128 = 0 }

spec fn Sums.are_of(self, counts: [Int]) -> Bool {
  @weight == counts.sum() and @squares == sum_of_squares(counts)
}

// Adds `change` rows to a class that had `count`.
fn Sums.change(edit self, count: Int, change: Int, weight: Cost) {
  claim @is_changed_from(old self, count * weight, (count + change) * weight)

  added = change * weight
  @weight += added
  @squares += i128(added) * (2 * count * weight + added)
}

spec fn Sums.is_changed_from(self, earlier: Sums, before: Int, after: Int) -> Bool {
  @weight == earlier.weight + after - before
    and @squares == earlier.squares + after * after - before * before
}

// How a question divides the rows that can answer it.
pub type Division {
  pub readonly weights: [Cost],
  pub readonly all: Counts,
  pub readonly yes: Counts,
  pub readonly no: Counts,
  pub readonly all_sums: Sums,
  pub readonly yes_sums: Sums,
  pub readonly no_sums: Sums,
}
  claim @all.size == @yes.size + @no.size and @weights.size == @all.by_class.size
  claim @yes.by_class.size == @all.by_class.size
    and @no.by_class.size == @all.by_class.size
    and every class, count in @all.by_class { count == @yes.by_class[class] + @no.by_class[class] }
  claim @all_sums.are_of(weighed(@all.by_class, @weights))
  claim @yes_sums.are_of(weighed(@yes.by_class, @weights))
  claim @no_sums.are_of(weighed(@no.by_class, @weights))

pub fn Division.all_no(all: Counts, weights: [Cost]) -> Division {
  from weights
  proved require weights.size == all.by_class.size
  claim result.all == all
    and identical(result.weights, weights)
    and result.yes.size == 0
    and every count in result.yes.by_class { count == 0 }

  var sums = Sums {}
  for class, count in all.by_class {
    invariant sums.are_of(weighed(all.by_class, weights)[..class])

    sums.change(0, count, weights[class])
  }

  yes = Counts.new(weights.size)
  Division { weights, all, yes, no: all, all_sums: sums, yes_sums: Sums {}, no_sums: sums }
}

pub fn Division.move_to_yes(edit self, class: Size, count: Int) {
  claim @all == old @all and @yes.size == old @yes.size + count
  claim identical(@weights, old @weights)
  claim every each, now in @yes.by_class {
    now == (old @yes).by_class[each] + if each == class { count } else { 0 }
  }

  spec before = self
  @yes_sums.change(@yes.by_class[class], count, @weights[class])
  @no_sums.change(@no.by_class[class], -count, @weights[class])
  @yes.change(class, count)
  @no.change(class, -count)
  proof sums_follow(before.yes_sums, @yes_sums, before.yes.by_class, @yes.by_class, @weights, class)
  proof sums_follow(before.no_sums, @no_sums, before.no.by_class, @no.by_class, @weights, class)
}

proof fn sums_follow(
  earlier: Sums,
  later: Sums,
  before: [Int],
  after: [Int],
  weights: [Cost],
  class: Int,
) {
  require before.size == weights.size, after.size == weights.size, 0 <= class < weights.size
  require after == before.with_item_at(class, after[class])
  require earlier.are_of(weighed(before, weights))
  require later.is_changed_from(
    earlier,
    before[class] * weights[class],
    after[class] * weights[class],
  )
  claim later.are_of(weighed(after, weights))

  prove identical(
    weighed(after, weights),
    weighed(before, weights).with_item_at(class, after[class] * weights[class]),
  )
}

// A count of -1 moves them back.
pub fn Division.move_all_to_yes(edit self, classes: [Size], count: Int) {
  claim @all == old @all and @yes.size == old @yes.size + count * classes.size
  claim identical(@weights, old @weights)
  claim every class, now in @yes.by_class {
    now == (old @yes).by_class[class] + count * classes.count(each => each == class)
  }

  for moved in classes { @move_to_yes(moved, count) }
}

pub fn Division.is_allowed(self, min_rows: Int) -> Bool {
  @yes.size >= min_rows and @no.size >= min_rows
}
