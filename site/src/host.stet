// One machine, and the copies that it holds at some moment.
import ./settings { CopyMemory, Cpu, Machine, Resource, Settings, max_memory }

pub type Version = outgoing | incoming

// Every copy takes at least a MiB, so no machine has room for more than this.
pub type Count = Int where 0 <= it <= max_memory

// A copy takes its memory and CPU from the moment that it starts until it has fully stopped.
pub type Host {
  pub readonly machine: Machine,
  pub readonly old_memory: CopyMemory,
  pub readonly new_memory: CopyMemory,
  pub readonly old_cpu: Cpu,
  pub readonly new_cpu: Cpu,
  pub readonly old_serving: Count = 0,
  pub readonly stopping: Count = 0,
  pub readonly starting: Count = 0,
  pub readonly new_serving: Count = 0,
}
  // No machine ever holds more memory or CPU than it has.
  claim @machine.other_memory
      + (@old_serving + @stopping) * @old_memory
      + (@starting + @new_serving) * @new_memory
    <= @machine.gib * 1024
  claim @machine.other_cpu
      + (@old_serving + @stopping) * @old_cpu
      + (@starting + @new_serving) * @new_cpu
    <= @machine.cores * 1000

pub fn Host.new(machine: Machine, chosen: Settings) -> Host {
  Host {
    machine,
    old_memory: chosen.old_memory,
    new_memory: chosen.new_memory,
    old_cpu: chosen.old_cpu,
    new_cpu: chosen.new_cpu,
  }
}

pub fn Host.serving(self) -> Int { @old_serving + @new_serving }
pub fn Host.copies(self) -> Int { @old_serving + @stopping + @starting + @new_serving }

pub fn Host.used(self, resource: Resource) -> Int {
  old_part = (@old_serving + @stopping) * @need(resource, :outgoing)
  new_part = (@starting + @new_serving) * @need(resource, :incoming)
  @machine.other_work(resource) + old_part + new_part
}

pub fn Host.free(self, resource: Resource) -> Int { @machine.capacity(resource) - @used(resource) }

// What one copy takes.
pub fn Host.need(self, resource: Resource, version: Version) -> Int {
  match resource {
    :memory => if version == :outgoing { @old_memory } else { @new_memory }
    :cpu => if version == :outgoing { @old_cpu } else { @new_cpu }
  }
}

// How much more would have to be free for one more copy. It's 0 or less if there's enough.
pub fn Host.shortfall(self, resource: Resource, version: Version) -> Int {
  @need(resource, version) - @free(resource)
}

pub fn Host.fits(self, version: Version) -> Bool {
  @shortfall(:memory, version) <= 0 and @shortfall(:cpu, version) <= 0
}

// An old copy serves at once, since it was there before the update, and a new one is starting.
pub fn Host.add(edit self, version: Version) {
  proved require @fits(version)

  match version {
    :outgoing => @old_serving += 1
    :incoming => @starting += 1
  }
}

// How many whole copies fit in this much memory and CPU.
fn Host.places_in(self, version: Version, memory: Int, cpu: Int) -> Int {
  by_memory = memory / @need(:memory, version)
  cpu_each = @need(:cpu, version)
  if cpu_each == 0 { by_memory } else { min(by_memory, cpu / cpu_each) }
}

pub fn Host.places(self, version: Version) -> Int {
  @places_in(version, @free(:memory), @free(:cpu))
}

// How many more new copies would fit if one old copy went.
pub fn Host.places_gained_by_stop(self) -> Int {
  (memory, cpu) = (@free(:memory), @free(:cpu))
  @places_in(:incoming, memory + @old_memory, cpu + @old_cpu) - @places_in(:incoming, memory, cpu)
}

pub fn Host.stop_one(edit self) {
  proved require @old_serving > 0

  @old_serving -= 1
  @stopping += 1
}

// Lets time pass, so that stopping copies are gone and starting ones are ready.
pub fn Host.settled(self) -> Host {
  Host { ..self, stopping: 0, starting: 0, new_serving: @new_serving + @starting }
}
