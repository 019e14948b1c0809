// Shares out jobs of very uneven size among the cores.

type Job<T, R> { at: Size, item: T?, result: R? = none }

// Returns `run` of each item, in order. The largest start first, so that none is left running alone
// at the end.
pub fn map<T: Owned, R: Owned>(
  take items: List<T>,
  size_of: fn(T) -> Int,
  run: pure fn(take T) -> R,
) -> List<R> {
  sizes = items.map(size_of)
  var all = List<Job<T, R>>()
  for item in take items { all.push(Job { at: all.size, item }) }
  all.sort_by_int(job => -sizes[job.at])
  all.parallel_each((_, edit job) => {
    job.result = run(job.item.take() else panic("it's run once"))
  })

  all.sort_by_int(job => job.at)

  var results = List<R>()
  for job in take all {
    results.push(take job.result else panic("every job has run"))
  }

  results
}
