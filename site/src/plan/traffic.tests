import ../helpers/plans { dip, stroke }
import ./layouts

test "a pattern fork divides the patterns, a coin fork doesn't, and a merge brings them together" {
  var plan = layouts.bare_ring()
  fork = plan.add_loop(stroke(dip))
  (on_loop, beside_it, after_it) = (plan.belts[1].first, fork + 1, plan.belts[1].joins)
  expect [on_loop, beside_it].map(stop => of(plan.routes())[stop].size) == [192, 192]

  plan.set_fork(fork, :by_size([:large]))
  traffic = of(plan.routes())
  expect [on_loop, beside_it, after_it].map(stop => traffic[stop].size) == [64, 128, 192]
  expect traffic[on_loop].all(pattern => pattern.size == :large)
}
