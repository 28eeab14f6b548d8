import ../tests/support/model { graph_of, least_peak }
import ../tests/support/random_graphs { random_jobs }

test "no order gets below the bound" {
  for seed in 0..1000 {
    jobs = random_jobs(seed, seed % 9)
    expect lower_bound(graph_of(jobs)) <= least_peak(jobs)
  }
}
