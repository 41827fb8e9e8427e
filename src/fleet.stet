// All the entries that have been read, by truck and by driver.
import time
import ./entry { Entry }

pub type Fleet {
  by_truck: Map<Text, List<Entry>> = Map(),
  by_driver: Map<Text, List<Entry>> = Map(),
  pub readonly entries: ProofOnly<List<Entry>> = proof_only([]),  // all that were added
}
  // Each entry is kept once under its truck and once under its driver, and nothing else is kept.
  claim every entry in @entries { @by_truck.has(entry.truck) and @by_driver.has(entry.driver) }
  claim every name, kept in @by_truck { not kept.is_empty() and kept == on_truck(@entries, name) }
  claim every name, kept in @by_driver { not kept.is_empty() and kept == by_driver(@entries, name) }

pub spec fn on_truck(entries: [Entry], truck: Text) -> [Entry] {
  entries.filter(entry => entry.truck == truck)
}

pub spec fn by_driver(entries: [Entry], driver: Text) -> [Entry] {
  entries.filter(entry => entry.driver == driver)
}

// The entries for one truck or one driver, in order of time.
pub data Group { name: Text, entries: List<Entry> }

pub fn Fleet.new() -> Fleet {
  claim result.entries.is_empty()

  Fleet {}
}

pub fn Fleet.add(edit self, entries: [Entry]) {
  claim @entries == old @entries + entries

  for at, entry in entries {
    invariant @entries == old @entries + entries[..at]

    @by_truck.get_or_insert(entry.truck, []).push(entry)
    @by_driver.get_or_insert(entry.driver, []).push(entry)
    @entries = proof_only(@entries + [entry])
  }
}

pub fn Fleet.trucks(self) -> List<Group> {
  claim result.all_distinct(group => group.name)
  claim every entry in @entries {
    any group in result { group.name == entry.truck }
  }

  claim every group in result { group.holds(on_truck(@entries, group.name)) }

  in_order(@by_truck)
}

pub fn Fleet.drivers(self) -> List<Group> {
  claim result.all_distinct(group => group.name)
  claim every entry in @entries {
    any group in result { group.name == entry.driver }
  }

  claim every group in result { group.holds(by_driver(@entries, group.name)) }

  in_order(@by_driver)
}

// The group has just these entries, each as often as it's there, in order of time.
pub spec fn Group.holds(self, entries: [Entry]) -> Bool {
  not @entries.is_empty()
    and is_permutation(@entries, entries)
    and every i in 1..@entries.size { @entries[i - 1].span.start <= @entries[i].span.start }
}

// The report gives a group's times in the zone of its first entry.
pub fn Group.utc_offset(self) -> time.Offset { @entries[0].utc_offset }

// No two entries share a file and a line, so the order in which they arrived leaves no trace.
fn in_order(groups: Map<Text, List<Entry>>) -> List<Group> {
  proved require every _, entries in groups { not entries.is_empty() }
  claim result.all_distinct(group => group.name)
  claim every name, _ in groups {
    any group in result { group.name == name }
  }

  claim every group in result {
    groups.get(group.name) is some(entries) and group.holds(entries)
  }

  groups
    .map((name, entries) => Group { name, entries: entries.sorted_by(entry => entry.order()) })
    .sorted_by(group => group.name[..])
}
