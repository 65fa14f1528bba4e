// Closes machines for maintenance.
part of schedule

// What's already booked stays, since a job may be running when its machine's maintenance begins.
pub fn Schedule.close(edit self, take closures: List<Closure>) {
  proved require @closures.is_empty(), are_closures_on(closures, @capacities.size)
  claim @closures == old closures and @capacities == old @capacities
  claim @bookings == old @bookings and @partitions.all == old @partitions.all

  // It's several times quicker to finish one machine's timeline before beginning the next.
  for machine, spans in spans_by_machine(closures, @capacities.size) {
    invariant @timelines.size == @capacities.size and every i, line in @timelines {
      is_index_of(
        line,
        i,
        @capacities[i],
        @bookings,
        if i < machine { closures } else { @closures },
      )
    }

    @timelines[machine].close_all(spans)
  }

  @closures = closures
}

// For each machine, the spans in which it's closed.
fn spans_by_machine(closures: [Closure], cluster_size: Size) -> List<List<Span>> {
  proved require are_closures_on(closures, cluster_size)
  claim result.size == cluster_size
  claim every machine, spans in result { are_spans_of(spans, machine, closures) }

  var all = List.filled(cluster_size, List<Span>())
  for gathered, closure in closures {
    // Each machine has the spans of the closures that have been gathered.
    invariant all.size == cluster_size
      and every i, spans in all { are_spans_of(spans, i, closures[..gathered]) }

    for done, machine in closure.machines {
      invariant all.size == cluster_size and every i, spans in all {
        are_spans_of(spans, i, closures[..gathered + Int(closure.machines[..done].has(i))])
      }

      all[machine].push(closure.span)
    }
  }

  all
}
