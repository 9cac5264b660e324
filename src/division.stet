// Keeps count of how a question divides some rows, class by class.

// The number of rows of each class, with their total and the sum of their squares.
pub type Counts {
  pub readonly by_class: List<Int>,
  pub readonly size: Int = 0,
  pub readonly squares: Int = 0,
}
  claim @size == @by_class.sum() and @squares == sum_of_squares(@by_class)

pub spec fn sum_of_squares(counts: [Int]) -> Int { counts.sum(count => count * count) }

pub fn Counts.new(class_count: Size) -> Counts {
  claim result.size == 0 and result.by_class.size == class_count
  claim every count in result.by_class { count == 0 }

  Counts { by_class: List.filled(class_count, 0) }
}

pub fn Counts.change(edit self, class: Size, change: Int) {
  claim class < @by_class.size and @size == old @size + change
  claim @by_class == (old @by_class).with_item_at(class, (old @by_class)[class] + change)

  before = @by_class[class]
  after = before + change
  @by_class[class] = after
  @size += change
  @squares += after * after - before * before
}

// How a question divides the rows that can answer it.
pub type Division { pub readonly all: Counts, pub readonly yes: Counts, pub readonly no: Counts }
  claim @all.size == @yes.size + @no.size
  claim @yes.by_class.size == @all.by_class.size
    and @no.by_class.size == @all.by_class.size
    and every class, count in @all.by_class { count == @yes.by_class[class] + @no.by_class[class] }

pub fn Division.all_no(all: Counts) -> Division {
  claim result.all == all
    and result.yes.size == 0
    and every count in result.yes.by_class { count == 0 }

  Division { all, yes: Counts.new(all.by_class.size), no: all }
}

pub fn Division.move_to_yes(edit self, class: Size, count: Int) {
  claim @all == old @all and @yes.size == old @yes.size + count
  claim every each, now in @yes.by_class {
    now == (old @yes).by_class[each] + if each == class { count } else { 0 }
  }

  @yes.change(class, count)
  @no.change(class, -count)
}

// A count of -1 moves them back.
pub fn Division.move_all_to_yes(edit self, classes: [Size], count: Int) {
  claim @all == old @all and @yes.size == old @yes.size + count * classes.size
  claim every class, now in @yes.by_class {
    now == (old @yes).by_class[class] + count * classes.count(each => each == class)
  }

  for moved in classes { @move_to_yes(moved, count) }
}

pub fn Division.is_allowed(self, min_rows: Int) -> Bool {
  @yes.size >= min_rows and @no.size >= min_rows
}
