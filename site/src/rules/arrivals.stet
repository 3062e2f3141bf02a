// What a pan holds as its batches go in.
import ./batch { Kernel }
import ./heat { Temperature, hottest }
import ./timeline { StepCount }

pub spec fn count_held(kernels: [Kernel], step: Int) -> Int {
  kernels.count(kernel => kernel.goes_in <= step)
}

// How many kernels are in the pan during each step, whether or not they have popped.
pub fn held_by_step(kernels: [Kernel], steps: StepCount) -> List<Size> {
  claim result.size == steps
    and every step in 0..steps { result[step] == count_held(kernels, step) }

  claim every later in 0..steps {
    every earlier in 0..later { result[earlier] <= result[later] }
  }

  claim never panics

  var arriving = List.filled(steps, 0)
  for done, kernel in kernels {
    invariant arriving.size == steps
    invariant every step in 0..steps {
      arriving[step] == kernels[..done].count(it => it.goes_in == step)
    }

    if kernel.goes_in < steps { arriving[kernel.goes_in] += 1 }
  }

  var held = List<Size>(), total = 0
  for step, count in arriving {
    invariant held.size == step and total == count_held(kernels, step - 1)
    invariant every done in 0..step { held[done] == count_held(kernels, done) }

    prove count_held(kernels, step) == total + count
    total += count
    held.push(total)
  }

  held
}

// Whether each is the hottest that the pan can be as that step begins, for nothing that goes in
// then to burst.
pub spec fn are_burst_limits(kernels: [Kernel], limits: [Temperature]) -> Bool {
  (every kernel in kernels {
    kernel.goes_in >= limits.size or limits[kernel.goes_in] < kernel.pops_at
  })
    and every step, limit in limits {
      limit == hottest
        or kernels.any(kernel => kernel.goes_in == step and kernel.pops_at == limit + 1)
    }
}

pub fn burst_limits(kernels: [Kernel], steps: StepCount) -> List<Temperature> {
  claim result.size == steps and are_burst_limits(kernels, result)

  var limits = List.filled(steps, Temperature(hottest))
  for kernel in kernels {
    if kernel.goes_in < steps {
      limits[kernel.goes_in] = min(limits[kernel.goes_in], kernel.pops_at - 1)
    }
  }

  limits
}
