// One run through the piece. A flame can be redrawn while it plays, which may move a kernel that
// has already popped to a later time. So a pass remembers what it has popped, and won't pop it
// again.
import ./forecast { Fate, have_different_ids }
import ./pan { Burner }
import ./whereabouts { Whereabouts }

// `popped` has the millisecond at which each kernel popped, by the kernel's id.
pub type Pass { pub readonly now: Int, popped: Map<Int, Int> }
  // Nothing counts as popped before its time has come.
  claim @now >= 0 and every _, ms in @popped { 0 <= ms < @now }

// A pass that begins at `now`, where everything that's due earlier has already popped in silence.
pub fn Pass.new(fates: [Fate], now: Int) -> Pass {
  claim result.now == max(now, 0)
  claim every id: Int {
    result.popped.has(id) == fates.any(fate => fate.id == id and fate.pops_between(0, now))
  }

  var pass = Pass { now: 0, popped: Map() }
  _ = pass.advance(fates, now)
  pass
}

// Begins a new pass from here for one pan, and goes on with the old one for the others.
pub fn Pass.restart_pan(edit self, burner: Burner, fates: [Fate], whereabouts: Whereabouts) {
  claim @now == old @now
  claim every id: Int {
    if whereabouts.of_kernel(id) == burner {
      @popped.has(id) == fates.any(fate => fate.id == id and fate.pops_between(0, @now))
    } else {
      @popped.get(id) == (old @popped).get(id)
    }
  }

  @popped.retain((id, _) => whereabouts.of_kernel(id) != burner)
  for fate in fates {
    ms = fate.at else continue
    if 0 <= ms < @now and whereabouts.of_kernel(fate.id) == burner { @popped[fate.id] = ms }
  }
}

// A pass as plain data, for the synthesizer. A port can't carry private fields to a test.
pub data Progress { now: Int, popped: Map<Int, Int> }
  where now >= 0 and popped.all((_, ms) => 0 <= ms < now)

pub fn Pass.progress(self) -> Progress {
  claim identical(Pass.resume(result), self)

  // allow(slow-guard): it runs once for each pass, beside a copy of the same map.
  Progress { now: @now, popped: @popped }
}

pub fn Pass.resume(progress: Progress) -> Pass {
  Pass { now: progress.now, popped: progress.popped }
}

// Moves on to `to`, and returns the kernels that pop on the way.
pub fn Pass.advance(edit self, fates: [Fate], to: Int) -> List<Fate> {
  // It stands at `to` afterward, unless that would be to go back.
  claim @now == max(old @now, to)

  // Each kernel pops at most once per pass, however the fates change from one call to the next.
  claim every fate in result { not (old @popped).has(fate.id) and @popped.has(fate.id) }
  claim every later in 0..result.size {
    every earlier in 0..later { result[earlier].id != result[later].id }
  }

  // It forgets no pop and no pop's time, and remembers none that it didn't return.
  claim every id, ms in old @popped { @popped.get(id) == ms }
  claim every fate in result { @popped.get(fate.id) == fate.at }
  claim every id, _ in @popped { (old @popped).has(id) or result.any(pop => pop.id == id) }

  // A kernel pops only when it's due, and every unpopped kernel that's due does pop.
  claim every fate in result { fate.pops_between(old @now, to) }
  claim every fate in result { fates.any(given => identical(given, fate)) }
  claim every fate in fates {
    if fate.pops_between(old @now, to) and not (old @popped).has(fate.id) {
      result.any(pop => pop.id == fate.id)
    }
  }

  // So the count of popped kernels goes up by just the number that are heard.
  claim if have_different_ids(fates) {
    @tally(fates).popped == (old self).tally(fates).popped + result.size
  }

  var pops = List<Fate>()
  for fate in fates {
    invariant every id, _ in @popped { (old @popped).has(id) or pops.any(pop => pop.id == id) }

    ms = fate.at else continue
    if @now <= ms < to and not @popped.has(fate.id) {
      @popped[fate.id] = ms
      pops.push(fate)
    }
  }

  @now = max(@now, to)
  pops
}

// How many milliseconds ago the kernel popped, or none if it hasn't in this pass.
pub fn Pass.time_since_pop(self, fate: Fate) -> Int? { @popped.get(fate.id).map(ms => @now - ms) }

// A kernel that has popped stays in the pan, even if its batch is then given a later time.
pub fn Pass.has_poured(self, fate: Fate) -> Bool {
  (fate.poured_at is some(ms) and ms <= @now) or @popped.has(fate.id)
}

pub data Tally { popped: Int, unpopped: Int, poured: Int, to_come: Int }

pub fn Pass.tally(self, fates: [Fate]) -> Tally {
  claim result.popped + result.unpopped == result.poured
  claim result.popped == fates.count(fate => @popped.has(fate.id))

  // A forecast has one fate for each kernel, so these two add up to all that the pan's batches
  // have.
  claim result.poured + result.to_come == fates.size

  // The kernels to come are those that haven't popped, and whose time is still ahead or never
  // comes.
  claim result.to_come == fates.count(fate => {
    not @popped.has(fate.id) and (fate.poured_at is not some(ms) or ms > @now)
  })

  var popped = 0, unpopped = 0, to_come = 0
  for fate in fates {
    if @popped.has(fate.id) {
      popped += 1
    } else if @has_poured(fate) {
      unpopped += 1
    } else {
      to_come += 1
    }
  }

  Tally { popped, unpopped, poured: fates.size - to_come, to_come }
}
