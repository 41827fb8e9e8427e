// All the entries that have been read, by truck and by driver.
import time
import ./entry { Entry }

pub type Fleet {
  by_truck: Map<Text, List<Entry>> = Map(),
  by_driver: Map<Text, List<Entry>> = Map(),
}

// The entries for one truck or one driver, in order of time.
pub data Group { name: Text, entries: List<Entry> }

pub fn Fleet.new() -> Fleet { Fleet {} }

pub fn Fleet.add(edit self, entries: [Entry]) {
  for entry in entries {
    @by_truck.get_or_insert(entry.truck, []).push(entry)
    @by_driver.get_or_insert(entry.driver, []).push(entry)
  }
}

pub fn Fleet.trucks(self) -> List<Group> { in_order(@by_truck) }
pub fn Fleet.drivers(self) -> List<Group> { in_order(@by_driver) }

// The report gives a group's times in the zone of its first entry.
pub fn Group.utc_offset(self) -> time.Offset { @entries[0].utc_offset }

// No two entries share a file and a line, so the order in which they arrived leaves no trace.
fn in_order(groups: Map<Text, List<Entry>>) -> List<Group> {
  groups
    .map((name, entries) => Group {
      name,
      entries: entries.sorted_by(entry => (entry.span.start, entry.file[..], entry.line)),
    })
    .sorted_by(group => group.name[..])
}
