// One machine, and the copies that it holds at some moment.
import ./settings { CopyMemory, Machine, max_memory }

pub type Version = outgoing | incoming

// Every copy takes at least a MiB, so no machine has room for more than this.
pub type Count = Int where 0 <= it <= max_memory

// A copy takes its memory from the moment that it starts until it has fully stopped.
pub type Host {
  pub readonly machine: Machine,
  pub readonly old_memory: CopyMemory,
  pub readonly new_memory: CopyMemory,
  pub readonly old_serving: Count = 0,
  pub readonly stopping: Count = 0,
  pub readonly starting: Count = 0,
  pub readonly new_serving: Count = 0,
}
  // No machine ever holds more than its capacity.
  claim @machine.reserved
      + (@old_serving + @stopping) * @old_memory
      + (@starting + @new_serving) * @new_memory
    <= @machine.gib * 1024

pub fn Host.new(machine: Machine, old_memory: CopyMemory, new_memory: CopyMemory) -> Host {
  Host { machine, old_memory, new_memory }
}

pub fn Host.serving(self) -> Int { @old_serving + @new_serving }
pub fn Host.copies(self) -> Int { @old_serving + @stopping + @starting + @new_serving }

pub fn Host.used(self) -> Int {
  old_part = (@old_serving + @stopping) * @old_memory
  new_part = (@starting + @new_serving) * @new_memory
  @machine.reserved + old_part + new_part
}

pub fn Host.free(self) -> Int { @machine.capacity() - @used() }

pub fn Host.memory_of(self, version: Version) -> Int {
  match version {
    :outgoing => @old_memory
    :incoming => @new_memory
  }
}

// An old copy serves at once, since it was there before the update, and a new one is starting.
pub fn Host.add(edit self, version: Version) {
  proved require @free() >= @memory_of(version)

  match version {
    :outgoing => @old_serving += 1
    :incoming => @starting += 1
  }
}

// How many more new copies would fit if one old copy went.
pub fn Host.places_gained_by_stop(self) -> Int {
  (@free() + @old_memory) / @new_memory - @free() / @new_memory
}

pub fn Host.stop_one(edit self) {
  proved require @old_serving > 0

  @old_serving -= 1
  @stopping += 1
}

// Lets time pass, so that stopping copies are gone and starting ones are ready.
pub fn Host.settled(self) -> Host {
  Host { ..self, stopping: 0, starting: 0, new_serving: @new_serving + @starting }
}
