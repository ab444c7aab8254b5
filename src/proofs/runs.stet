// Why `encode` gives runs that stand for its pixels.
part of runs

// Whether a run has to end with this one of the first `count` pixels.
spec fn is_end(paints: [u16], count: Int, at: Int) -> Bool {
  0 <= at < min(count, paints.size - 1)
    and (at == count - 1 or paints[at] != paints[at + 1] or paints[at] >= over_partial_shadow)
}

proof fn stretch_is_even(paints: [u16], count: Int, start: Int, last: Int) {
  require 0 <= start <= last < count < paints.size
  require every at in start..last { not is_end(paints, count, at) }
  decreases last - start

  claim every at in start..last {
    paints[at] == paints[last] and paints[at] < over_partial_shadow
  }

  if start < last { stretch_is_even(paints, count, start + 1, last) }
}

proof fn runs_join(runs: [u16], more: [u16]) {
  require are_runs(runs)
  decreases runs.size

  claim are_runs(runs + more) == are_runs(more)
  claim dots_of(runs + more) == dots_of(runs) + dots_of(more)

  if runs.first() is some(first) { runs_join(runs[size_of(first)..], more) }
}

proof fn one_more_run(runs: [u16], paints: [u16], shadows: [u8], start: Int, length: Int) {
  require 1 <= length <= longest_run, 0 <= start, start + length <= min(paints.size, shadows.size)
  require encodes(runs, paints, shadows, start), is_paint(paints[start])
  require every at in start..start + length { paints[at] == paints[start] }
  require length == 1 or paints[start] < over_partial_shadow

  spec run = run_of(paints[start], length)
  spec more = if paints[start] < over_partial_shadow { [run] } else { [run, u16(shadows[start])] }

  claim encodes(runs + more, paints, shadows, start + length)

  runs_join(runs, more)
  prove are_runs(more)
}
