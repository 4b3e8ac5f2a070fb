// The start of a list that may be too long to send, and the `count` of the whole.
pub data Few<T> { first: List<T>, count: Int }

// Only the items that are kept are given to `show`.
pub fn first_few<Item, T>(items: [Item], limit: Size, show: fn(Item) -> T) -> Few<T> {
  Few { first: items.first_items(limit).map(item => show(item)), count: items.size }
}

pub fn Few.left_out<T>(self) -> Int { @count - @first.size }

test "a list is cut at its limit, and counted whole" {
  expect first_few([1, 2, 3], 2, it => it * 10) == Few { first: [10, 20], count: 3 }
  expect [2, 3, 4].map(limit => first_few([1, 2, 3], limit, it => it).left_out()) == [1, 0, 0]
}
