// Gives names numbers that every core agrees on. Which name gets which differs from run to run.

pub port type Names { numbers: Map<List<u8>, u32> = Map() }
  claim every place, entry in @numbers.entry_list() { entry.value == place }

pub spec fn Names.listed(self) -> [List<u8>] { @numbers.entry_list().map(entry => entry.key) }

pub fn Names.new() -> Names { Names {} }

// A number always stands for one name, and a name has just one number.
pub fn Names.number(edit self, name: [u8]) -> u32 {
  claim result < @listed().size and @listed()[result] == name
  claim @listed() == (old self).listed() + if (old self).listed().has(name) { [] } else { [name] }

  @numbers.get_or_insert(name, u32(@numbers.size))
}

// Returns the names in the order of their numbers.
pub fn Names.all(self) -> List<List<u8>> {
  claim result == @listed()

  @numbers.keys()
}

pub locked port CollectionNames = Names
pub locked port SpeciesNames = Names

// The numbers that one core has already asked for, so that it seldom needs the lock.
pub type Known { numbers: Map<List<u8>, u32> = Map() }

pub fn Known.new() -> Known { Known {} }

pub inline fn Known.number(edit self, names: port Names, name: [u8]) -> u32 {
  @numbers.get_or_insert_by(name, () => names.number(name))
}
