import ./fleet { Fleet }
import ./helpers { Sample }

test "with nothing else in the way, the machines take just as many as is said" (sample: Sample) {
  chosen = sample.settings()
  for version in Version.all {
    var state = Fleet.empty(chosen)
    placed = state.place(Settings { ..chosen, spread: :anywhere }, version, 1000)
    expect room_for(chosen, version) == placed
  }
}
