// Adds up a vehicle's items by trip or by day.
import ./caps { Item }
import ./money { Money }

// `first` and `last` are the positions of the first and last items that are in the total.
pub data Total {
  first: Size,
  last: Size,
  inferred_links: Int = 0,
  review_gaps: Int = 0,
  price: Money = 0,
  charged: Money = 0,
}

// Returns a total for each key, in the order in which the keys first appear.
pub fn by<K: Key + Copy + Owned>(items: [Item], key: pure fn(Item) -> K) -> Map<K, Total> {
  claim every group: K {
    (result.get(group)?.charged else 0).units
      == items.sum(item => if key(item) == group { item.charged.units } else { 0 })
  }

  claim every group: K {
    (result.get(group)?.price else 0).units
      == items.sum(item => if key(item) == group { item.stretch.price().units } else { 0 })
  }

  // No cent is lost or counted twice.
  claim result.values().sum(total => total.charged.units) == items.sum(item => item.charged.units)

  // There's a total for just the keys that occur. It spans their items, and counts their kinds.
  claim every item in items { result.has(key(item)) }
  claim every group, total in result {
    total.first <= total.last < items.size
      and key(items[total.first]) == group
      and key(items[total.last]) == group
      and every at, item in items {
        if key(item) == group { total.first <= at <= total.last }
      }
  }

  claim every group: K {
    (result.get(group)?.inferred_links else 0)
      == items.count(item => key(item) == group and item.stretch.kind is :inferred(_))
  }

  claim every group: K {
    (result.get(group)?.review_gaps else 0)
      == items.count(item => key(item) == group and item.stretch.kind is :review(_))
  }

  var totals = Map<K, Total>()
  for at, item in items {
    invariant every done in items[..at] { totals.has(key(done)) }
    invariant every group, total in totals {
      total.first <= total.last < at
        and key(items[total.first]) == group
        and key(items[total.last]) == group
        and every done in 0..at {
          if key(items[done]) == group { total.first <= done <= total.last }
        }
    }

    invariant every group: K {
      (totals.get(group)?.inferred_links else 0)
        == items[..at].count(done => key(done) == group and done.stretch.kind is :inferred(_))
    }

    invariant every group: K {
      (totals.get(group)?.review_gaps else 0)
        == items[..at].count(done => key(done) == group and done.stretch.kind is :review(_))
    }

    invariant every group: K {
      (totals.get(group)?.charged else 0).units
        == items[..at].sum(done => if key(done) == group { done.charged.units } else { 0 })
    }

    invariant every group: K {
      (totals.get(group)?.price else 0).units
        == items[..at].sum(done => if key(done) == group { done.stretch.price().units } else { 0 })
    }

    invariant totals.values().sum(total => total.charged.units)
      == items[..at].sum(done => done.charged.units)

    own = key(item)
    so_far = totals.get(own) else Total { first: at, last: at }
    totals[own] = so_far.plus(at, item)
  }

  totals
}

fn Total.plus(self, at: Size, item: Item) -> Total {
  Total {
    first: @first,
    last: at,
    inferred_links: @inferred_links + if item.stretch.kind is :inferred(_) { 1 } else { 0 },
    review_gaps: @review_gaps + if item.stretch.kind is :review(_) { 1 } else { 0 },
    price: @price + item.stretch.price(),
    charged: @charged + item.charged,
  }
}
