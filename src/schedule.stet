// The projected schedule: which jobs hold which machines, and when another job could start.
// Machines are known by their positions in the snapshot.
part schedule/searching, schedule/booking, schedule/closing, proofs/schedule

import ./layout {
  Booking, Closure, Layout, are_closures_on, gpus_used, is_closed, is_replay, memory_used, need_of,
  overlaps, processors_used,
}
import ./partition { Partition, Partitions, are_in_order }
import ./request { Request }
import ./timeline { Room, Second, Span, Timeline, end_of_time, no_room }

pub type Schedule {
  pub readonly capacities: List<Room>,
  pub readonly partitions: Partitions,
  pub readonly bookings: List<Booking>,
  pub readonly closures: List<Closure>,
  timelines: List<Timeline>,
}
  // No machine ever uses more processors, memory or GPUs than it has.
  claim every machine, capacity in @capacities {
    every second: Second {
      processors_used(@bookings, machine, second) <= capacity.processors
        and memory_used(@bookings, machine, second) <= capacity.memory_mib
        and gpus_used(@bookings, machine, second) <= capacity.gpus
    }
  }
  claim every closure in @closures { closure.span.from < closure.span.until }
  claim every each in @partitions.all { are_in_order(each.machines, @capacities.size) }
  // The timelines are only an index, which says what the bookings and closures leave free.
  claim @timelines.size == @capacities.size
  claim every machine, line in @timelines {
    is_index_of(line, machine, @capacities[machine], @bookings, @closures)
  }

pub spec fn Schedule.layout(self) -> Layout {
  Layout {
    capacities: @capacities,
    partitions: @partitions.all,
    bookings: @bookings,
    closures: @closures,
  }
}

pub spec fn Schedule.could_start(self, job: Request, start: Int) -> Bool {
  @layout().could_start(job, start)
}

// Whether `start` is the first, from `earliest` on, at which the job could start.
pub spec fn Schedule.is_first_start(self, job: Request, earliest: Int, start: Int) -> Bool {
  start >= earliest
    and (start == end_of_time or @could_start(job, start))
    and every sooner in earliest..start { not @could_start(job, sooner) }
}

pub fn Schedule.new(capacities: [Room], take partitions: Partitions) -> Schedule {
  proved require every each in partitions.all { are_in_order(each.machines, capacities.size) }
  claim result.capacities == capacities
    and result.partitions.all == partitions.all
    and result.bookings.is_empty()
    and result.closures.is_empty()

  Schedule {
    capacities,
    partitions,
    bookings: [],
    closures: [],
    timelines: capacities.map(room => Timeline.new(room)),
  }
}

// Copies one timeline at a time, so that a server with one core can answer questions in between.
pub fn Schedule.duplicate(self) -> Schedule {
  claim result.layout() == @layout()

  Schedule { ..self, timelines: @timelines.map(line => copy line) }
}

// Returns none if the job names a partition that there isn't.
pub fn Schedule.partition_of(self, job: Request) -> read Partition? {
  @partitions.all[try @partitions.find(job.partition)]
}

// The machines that the job may use, in order.
pub fn Schedule.machines_for(self, job: Request) -> [Size] {
  claim @layout().are_machines_for(job, result)

  if @partition_of(job) is some(own) and own.allows(job.minutes) { own.machines } else { [] }
}

// Says of each machine whether it's in the job's partition, and large enough for it.
pub fn Schedule.suitable_for(self, job: Request) -> List<Bool> {
  claim result.size == @capacities.size
  claim every machine, is_suitable in result { is_suitable == @layout().suits(job, machine) }

  var suitable = List.filled(@capacities.size, false)
  own = @partition_of(job) else return suitable
  for machine in own.machines { suitable[machine] = @capacities[machine].holds(need_of(job)) }

  suitable
}
