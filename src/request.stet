// What a job asks for, whether it's in the queue or only proposed.
import json { Json }

pub const max_amount = 1_000_000_000

pub type Amount = Int where 1 <= it <= max_amount
pub type Gpus = Int where 0 <= it <= max_amount

// A job runs on `machines` different machines at once, and takes `processors`, `memory_mib` and
// `gpus` on each of them. `minutes` is its time limit. Without `partition`, it's in the first.
pub data Request {
  machines: Amount,
  processors: Amount,
  memory_mib: Amount,
  minutes: Amount,
  gpus: Gpus = 0,
  partition: Text? = none,
}

pub Request is Json { omits_defaults = true }
