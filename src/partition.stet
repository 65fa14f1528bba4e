// Which machines a job may use, and for how long. Machines are known by their positions in the
// snapshot.
import ./request { Amount }

// A snapshot with no partitions is given one with no name, which has every machine.
pub data Partition { name: Text?, machines: List<Size>, max_minutes: Amount?, suggest: Bool }

pub type Partitions { pub readonly all: List<Partition>, positions: Map<Text, Size> }
  // The positions are only an index of the names.
  claim every name, i in @positions { i < @all.size and @all[i].name == name }
  claim every i, each in @all {
    if each.name is some(name) { @positions.get(name) == i }
  }

// Whether a job that gives this name, or none, is in the partition at position `i`.
pub spec fn Partition.is_chosen_by(self, name: Text?, i: Int) -> Bool {
  if name is none { i == 0 } else { @name == name }
}

// Whether these are machines that a cluster of this size has, once each and in order.
pub spec fn are_in_order(machines: [Size], cluster_size: Int) -> Bool {
  every j, machine in machines {
    machine < cluster_size and every i in 0..j { machines[i] < machine }
  }
}

pub fn Partition.allows(self, minutes: Amount) -> Bool {
  limit = @max_minutes else return true
  minutes <= limit
}

pub fn Partitions.new() -> Partitions { Partitions { all: [], positions: Map() } }

pub fn Partitions.whole_cluster(size: Size) -> Partitions {
  machines = List.filled_by(size, i => Size(i))
  Partitions {
    all: [Partition { name: none, machines, max_minutes: none, suggest: false }],
    positions: Map(),
  }
}

// Returns false if its name is taken.
pub fn Partitions.try_add(edit self, take added: Partition) -> Bool {
  claim result == (added.name is none or every each in old @all { each.name != added.name })
  claim @all == if result { old @all + [added] } else { old @all }

  if added.name is some(name) {
    if @positions.has(name) { return false }
    @positions[name] = @all.size
  }

  @all.push(added)
  true
}

// The position of a job's partition, which is the first if it names none.
pub fn Partitions.find(self, name: Text?) -> Size? {
  claim if result is some(i) { i < @all.size }
  claim every i, each in @all { each.is_chosen_by(name, i) == (result == i) }

  if name is some(given) { @positions.get(given) } else if @all.is_empty() { none } else { 0 }
}
