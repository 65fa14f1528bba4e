// What a schedule means, for claims to use: when a machine is free, where a job could start, and
// what it is to replay a queue. It calls none of the code that searches or books. Machines are
// known by their positions in the snapshot.
import ./partition { Partition, are_in_order }
import ./request { Request }
import ./timeline { Room, Span, end_of_time }

// A job holds `need` on each of its machines, throughout `span`.
pub data Booking { machines: List<Size>, need: Room, span: Span }

// No job may be placed on these machines during `span`.
pub data Closure { name: Text, machines: List<Size>, span: Span }

// What a schedule says, without its index. Claims use this to speak of a schedule as it was before
// some of its jobs were booked.
pub data Layout {
  capacities: List<Room>,
  partitions: List<Partition>,
  bookings: List<Booking>,
  closures: List<Closure>,
}

pub fn need_of(job: Request) -> Room {
  Room { processors: u32(job.processors), memory_mib: u32(job.memory_mib), gpus: u32(job.gpus) }
}

pub spec fn Booking.holds(self, machine: Int, second: Int) -> Bool {
  @machines.has(machine) and @span.from <= second < @span.until
}

// Whether a booking has exactly what was asked for.
pub spec fn Booking.grants(self, job: Request) -> Bool {
  @machines.size == job.machines
    and @need.processors == job.processors
    and @need.memory_mib == job.memory_mib
    and @need.gpus == job.gpus
    and @span.until - @span.from == job.minutes * 60
}

pub spec fn overlaps(job: Booking, closure: Closure) -> Bool {
  max(job.span.from, closure.span.from) < min(job.span.until, closure.span.until)
    and job.machines.any(machine => closure.machines.has(machine))
}

pub spec fn processors_used(bookings: [Booking], machine: Int, second: Int) -> Int {
  bookings.sum(job => if job.holds(machine, second) { job.need.processors } else { 0 })
}

pub spec fn memory_used(bookings: [Booking], machine: Int, second: Int) -> Int {
  bookings.sum(job => if job.holds(machine, second) { job.need.memory_mib } else { 0 })
}

pub spec fn gpus_used(bookings: [Booking], machine: Int, second: Int) -> Int {
  bookings.sum(job => if job.holds(machine, second) { job.need.gpus } else { 0 })
}

pub spec fn is_closed(closures: [Closure], machine: Int, second: Int) -> Bool {
  closures.any(each => each.machines.has(machine) and each.span.from <= second < each.span.until)
}

// Whether each of these lasts for some time, and is on machines that a cluster of this size has.
pub spec fn are_closures_on(closures: [Closure], cluster_size: Int) -> Bool {
  every closure in closures {
    closure.span.from < closure.span.until
      and every machine in closure.machines { machine < cluster_size }
  }
}

// Whether a job that gives this name, or none, has the machine in its partition.
pub spec fn Layout.is_in_partition(self, name: Text?, machine: Int) -> Bool {
  0 <= machine < @capacities.size
    and any i, each in @partitions { each.is_chosen_by(name, i) and each.machines.has(machine) }
}

pub spec fn Layout.is_too_long(self, name: Text?, minutes: Int) -> Bool {
  any i, each in @partitions {
    each.is_chosen_by(name, i) and each.max_minutes is some(limit) and minutes > limit
  }
}

// Whether the job's partition has this machine, and allows a job so long.
pub spec fn Layout.may_use(self, job: Request, machine: Int) -> Bool {
  @is_in_partition(job.partition, machine) and not @is_too_long(job.partition, job.minutes)
}

// Whether these are just the machines that the job may use.
pub spec fn Layout.are_machines_for(self, job: Request, machines: [Size]) -> Bool {
  are_in_order(machines, @capacities.size)
    and every machine in 0..@capacities.size { machines.has(machine) == @may_use(job, machine) }
}

// Whether the machine is in the job's partition, and large enough for it.
pub spec fn Layout.suits(self, job: Request, machine: Int) -> Bool {
  @is_in_partition(job.partition, machine) and @capacities[machine].holds(need_of(job))
}

// Whether a machine is open and has `need` to spare for `length` seconds, with every booking left
// where it is.
pub spec fn Layout.is_free(self, machine: Int, need: Room, start: Int, length: Int) -> Bool {
  0 <= machine < @capacities.size
    and start + length <= end_of_time
    and every second in start..start + length {
      not is_closed(@closures, machine, second)
        and processors_used(@bookings, machine, second) + need.processors
          <= @capacities[machine].processors
        and memory_used(@bookings, machine, second) + need.memory_mib
          <= @capacities[machine].memory_mib
        and gpus_used(@bookings, machine, second) + need.gpus <= @capacities[machine].gpus
    }
}

pub spec fn Layout.has_room_for(self, job: Booking) -> Bool {
  job.span.from < job.span.until
    and job.need.processors > 0
    and (every j in 0..job.machines.size {
      every i in 0..j { job.machines[i] != job.machines[j] }
    })
    and every machine in job.machines {
      @is_free(machine, job.need, job.span.from, job.span.until - job.span.from)
    }
}

// Whether the job could start on some of these machines, if it took `need` on each.
pub spec fn Layout.could_start_on(
  self,
  machines: [Size],
  job: Request,
  need: Room,
  start: Int,
) -> Bool {
  machines.count(machine => @is_free(machine, need, start, job.minutes * 60)) >= job.machines
}

pub spec fn Layout.could_start(self, job: Request, start: Int) -> Bool {
  need = Room {
    processors: u32(job.processors),
    memory_mib: u32(job.memory_mib),
    gpus: u32(job.gpus),
  }

  range_list(0, @capacities.size).count(machine => {
    @may_use(job, machine) and @is_free(machine, need, start, job.minutes * 60)
  }) >= job.machines
}

// Whether the job is given its earliest start from `earliest` on, and the first machines of its
// partition that are free then. With no place, it has to have no start at all.
pub spec fn Layout.is_first_place(self, job: Request, earliest: Int, found: Booking?) -> Bool {
  place = found else return every start in earliest..end_of_time { not @could_start(job, start) }
  place.grants(job)
    and place.span.from >= earliest
    and @has_room_for(place)
    and (every sooner in earliest..place.span.from { not @could_start(job, sooner) })
    and every taken in place.machines {
      @may_use(job, taken) and every machine in 0..taken {
        place.machines.has(machine)
          or not @may_use(job, machine)
          or not @is_free(machine, place.need, place.span.from, job.minutes * 60)
      }
    }
}

// Whether `after` is this with the job added at its first place, or left out if it has none.
pub spec fn Layout.adds_job(self, job: Request, earliest: Int, after: Layout) -> Bool {
  if after == self { return @is_first_place(job, earliest, none) }
  place = after.bookings.last() else return false
  Layout { ..after, bookings: after.bookings[..after.bookings.size - 1] } == self
    and @is_first_place(job, earliest, place)
    and every closure in @closures { not overlaps(place, closure) }
}

// Whether `after` is `before` with the queue added: each job in turn at its first place behind
// those ahead of it, and left out only if it has none.
pub spec fn is_replay(before: Layout, queue: [Request], now: Int, after: Layout) -> Bool {
  claim if result {
    after.capacities == before.capacities
      and after.partitions == before.partitions
      and after.closures == before.closures
      and before.bookings.is_prefix_of(after.bookings)
  }

  job = queue.last() else return after == before
  ahead = queue[..queue.size - 1]
  if is_replay(before, ahead, now, after) and after.is_first_place(job, now, none) { return true }
  place = after.bookings.last() else return false
  earlier = Layout { ..after, bookings: after.bookings[..after.bookings.size - 1] }
  is_replay(before, ahead, now, earlier) and earlier.is_first_place(job, now, place)
}
