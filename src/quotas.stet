// How much a site may hold. A report reads a whole site, and a check compares every two sightings
// of a nest, so these bound the time that a request can take.
import error

pub table Quota      | most: Int {
  visits_per_site    | 5_000
  nests_per_site     | 5_000
  sightings_per_site | 50_000
  sightings_per_nest | 250
}

// `count` includes what's being added. Failing rolls the change back.
pub fn check(quota: Quota, count: Int) {
  if count > quota.most {
    fail error.conflict("that would pass the limit of {quota.most} {quota}", code: "over_quota")
  }
}

test "a quota can be reached, but not passed" {
  quota = each(Quota.all)
  check(quota, quota.most)
  expect check(quota, quota.most + 1) fails error.Error { status: 409, .. }
}
