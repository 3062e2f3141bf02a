// What a pan holds as its batches go in.
import ./batch { Kernel }
import ./heat { Temperature, hottest }
import ./timeline { StepCount }

pub spec fn count_held(kernels: [Kernel], step: Int) -> Int {
  kernels.count(kernel => kernel.goes_in <= step)
}

// How many kernels are in the pan during each step, whether or not they have popped.
pub fn held_by_step(kernels: [Kernel], steps: StepCount) -> List<Size> {
  claim result.size == steps
    and every step in 0..steps { result[step] == count_held(kernels, step) }

  var arriving = List.filled(steps, 0)
  for kernel in kernels {
    if kernel.goes_in < steps { arriving[kernel.goes_in] += 1 }
  }

  var held = List<Size>(), total = 0
  for count in arriving {
    total += count
    held.push(total)
  }

  held
}

// The hottest that the pan can be as each step begins, for nothing that goes in then to burst.
pub fn burst_limits(kernels: [Kernel], steps: StepCount) -> List<Temperature> {
  claim result.size == steps
  claim every kernel in kernels {
    kernel.goes_in >= steps or result[kernel.goes_in] < kernel.pops_at
  }

  claim every step, limit in result {
    limit == hottest
      or kernels.any(kernel => kernel.goes_in == step and kernel.pops_at == limit + 1)
  }

  var limits = List.filled(steps, Temperature(hottest))
  for kernel in kernels {
    if kernel.goes_in < steps {
      limits[kernel.goes_in] = min(limits[kernel.goes_in], kernel.pops_at - 1)
    }
  }

  limits
}
