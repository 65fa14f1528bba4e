// Compares whole estimates with the plain scheduler's, to the second. The tests differ only in the
// clusters and questions that they draw.
import random { Rng }
import ./advice
import ./clusters { second }
import ./drawn
import ./forecast
import ./model { Model }
import ./protocol { Estimate }
import ./request { Request }
import ./snapshot { Snapshot }

// The plain scheduler is slow on long queues and large jobs, so fewer of those are drawn.
table Sample      | clusters: Int | questions: Int {
  even            | 10            | 6
  uneven          | 10            | 6
  gpus            | 10            | 6
  partitions      | 10            | 6
  broken_machines | 10            | 6
  arrays          | 3             | 4
  large_jobs      | 5             | 4
  long_jobs       | 5             | 4
}

fn Sample.cluster(self, edit rng: Rng) -> Snapshot {
  match self {
    :even => drawn.even_cluster(edit rng)
    :uneven | :large_jobs => drawn.uneven_cluster(edit rng)
    :gpus => drawn.with_gpus(edit rng, drawn.uneven_cluster(edit rng))
    :partitions => drawn.split_cluster(edit rng)
    :broken_machines => drawn.with_broken_machines(edit rng, drawn.split_cluster(edit rng))
    :arrays => drawn.with_arrays(edit rng, drawn.split_cluster(edit rng))
    :long_jobs => {
      brief: Sample = if rng.below(2) == 0 { :even } else { :partitions }
      drawn.stretched(brief.cluster(edit rng), rng.between(2, 9))
    }
  }
}

fn Sample.job(self, edit rng: Rng, cluster: Snapshot) -> Request {
  match self {
    :even | :uneven => drawn.job(edit rng)
    :gpus => Request { ..drawn.job(edit rng), gpus: rng.below(4) }
    :partitions | :broken_machines | :arrays => drawn.job_on(edit rng, cluster)
    :large_jobs => if rng.below(2) == 0 { drawn.job(edit rng) } else { drawn.large_job(edit rng) }
    :long_jobs => Request { ..drawn.job_on(edit rng, cluster), minutes: rng.between(10, 100) }
  }
}

// An even cluster is asked on the minute, so that the parts of a wait often tie.
fn Sample.now(self, edit rng: Rng, cluster: Snapshot) -> Int {
  if self is :even { [0, 0, 0, 60, 180, 360][rng.below(6)] } else { drawn.now(edit rng, cluster) }
}

fn expect_plain_estimates(sample: Sample, seed: u64) {
  var rng = random.new(seed)
  for _ in 0..sample.clusters {
    cluster = sample.cluster(edit rng)
    plain = Model(cluster)
    latest = forecast.check(cluster).replay()
    for _ in 0..sample.questions {
      job = sample.job(edit rng, cluster)
      now = sample.now(edit rng, cluster)
      expect advice.estimate(latest, job, now) == Estimate {
        now: second(now),
        snapshot_at: second(cluster.taken_at.to_parts().0),
        start: plain.start(job, now).map(second),
        obstacle: plain.obstacle(job, now),
        alternatives: plain.alternatives(job, now),
      }
    }
  }
}

test "an estimate is the plain scheduler's when times often tie" (seed: u64) {
  expect_plain_estimates(:even, seed)
}

test "an estimate is the plain scheduler's when times aren't on the minute" (seed: u64) {
  expect_plain_estimates(:uneven, seed)
}

test "an estimate is the plain scheduler's with GPUs" (seed: u64) {
  expect_plain_estimates(:gpus, seed)
}

test "an estimate is the plain scheduler's in a partition" (seed: u64) {
  expect_plain_estimates(:partitions, seed)
}

test "an estimate is the plain scheduler's when machines are broken" (seed: u64) {
  expect_plain_estimates(:broken_machines, seed)
}

test "an estimate is the plain scheduler's behind job arrays" (seed: u64) {
  expect_plain_estimates(:arrays, seed)
}

test "an estimate is the plain scheduler's for a job that needs large cuts" (seed: u64) {
  expect_plain_estimates(:large_jobs, seed)
}

test "an estimate is the plain scheduler's for a job of several quarter hours" (seed: u64) {
  expect_plain_estimates(:long_jobs, seed)
}
