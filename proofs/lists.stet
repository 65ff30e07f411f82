// A list that many claims need. There's no code here.

pub spec fn repeated<T: Exact>(item: T, count: Int) -> [T] {
  range_list(0, max(count, 0)).map(_ => item)
}
