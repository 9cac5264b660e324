// Keeps count of how a question divides some rows, class by class.
import ./costs { Cost }

// The number of rows of each class, and their total. `weight` and `squares` are the sum of those
// numbers and of their squares, if each row stood there as many times as its class weighs.
pub type Counts {
  pub readonly weights: [Cost],
  pub readonly by_class: List<Int>,
  pub readonly size: Int = 0,
  pub readonly weight: Int = 0,
  pub readonly squares: i128 = 0,
}
  claim @weights.size == @by_class.size and @size == @by_class.sum()
  claim @weight == weighed(@by_class, @weights).sum()
  claim @squares == sum_of_squares(weighed(@by_class, @weights))

pub spec fn weighed(counts: [Int], weights: [Cost]) -> [Int] {
  range_list(0, min(counts.size, weights.size)).map(class => counts[class] * weights[class])
}

pub spec fn sum_of_squares(counts: [Int]) -> Int { counts.sum(count => count * count) }

pub fn Counts.new(weights: [Cost]) -> Counts {
  claim result.size == 0 and identical(result.weights, weights)
  claim every count in result.by_class { count == 0 }

  Counts { weights, by_class: List.filled(weights.size, 0) }
}

pub fn Counts.change(edit self, class: Size, change: Int) {
  claim class < @by_class.size and @size == old @size + change
  claim @by_class == (old @by_class).with_item_at(class, (old @by_class)[class] + change)
  claim identical(@weights, old @weights)

  before = @by_class[class] * @weights[class]
  added = change * @weights[class]
  @by_class[class] += change
  @size += change
  @weight += added
  @squares += i128(added) * (2 * before + added)
}

// How a question divides the rows that can answer it.
pub type Division { pub readonly all: Counts, pub readonly yes: Counts, pub readonly no: Counts }
  claim @all.size == @yes.size + @no.size
  claim identical(@yes.weights, @all.weights) and identical(@no.weights, @all.weights)
  claim @yes.by_class.size == @all.by_class.size
    and @no.by_class.size == @all.by_class.size
    and every class, count in @all.by_class { count == @yes.by_class[class] + @no.by_class[class] }

pub fn Division.all_no(all: Counts) -> Division {
  claim result.all == all
    and result.yes.size == 0
    and every count in result.yes.by_class { count == 0 }

  Division { all, yes: Counts.new(all.weights), no: all }
}

pub fn Division.move_to_yes(edit self, class: Size, count: Int) {
  claim @all == old @all and @yes.size == old @yes.size + count
  claim every each, now in @yes.by_class {
    now == (old @yes).by_class[each] + if each == class { count } else { 0 }
  }

  @yes.change(class, count)
  @no.change(class, -count)
}

// A count of -1 moves them back.
pub fn Division.move_all_to_yes(edit self, classes: [Size], count: Int) {
  claim @all == old @all and @yes.size == old @yes.size + count * classes.size
  claim every class, now in @yes.by_class {
    now == (old @yes).by_class[class] + count * classes.count(each => each == class)
  }

  for moved in classes { @move_to_yes(moved, count) }
}

pub fn Division.is_allowed(self, min_rows: Int) -> Bool {
  @yes.size >= min_rows and @no.size >= min_rows
}
