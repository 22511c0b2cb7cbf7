// Shares out files among entries that each fit several, so that no file is given twice.

// An entry is `contested` if some best sharing leaves it out, so that nobody can say whether one of
// the files is its own.
pub type Share = file(Size) | contested

// Returns a share for each entry. `options` has the files that each one fits.
pub fn share(options: [List<Size>]) -> List<Share> {
  claim result.size == options.size
  claim every entry, given in result {
    if given is :file(file) { options[entry].has(file) }
  }

  claim every j in 0..result.size {
    every i in 0..j { result[i] is :contested or result[i] != result[j] }
  }

  var holders = Map<Size, Size>(), is_contested = List.filled(options.size, false)
  for entry in 0..options.size { place(entry, options, edit holders, edit is_contested) }

  var shares = List.filled(options.size, Share.contested)
  for file, entry in holders {
    invariant every at, given in shares {
      if given is :file(held) { holders.get(held) == at }
    }

    if not is_contested[entry] { shares[entry] = :file(file) }
  }

  shares
}

// True if each file is held by an entry that fits it.
spec fn are_fitting(holders: Map<Size, Size>, options: [List<Size>]) -> Bool {
  every file, entry in holders { entry < options.size and options[entry].has(file) }
}

// True if each step after the first frees a file that fits the entry of the step before it.
spec fn is_chain(steps: [Step], options: [List<Size>]) -> Bool {
  every at, step in steps {
    step.entry < options.size
      and (at == 0
        or (step.before < at
          and steps[step.before].entry < options.size
          and options[steps[step.before].entry].has(step.file)))
  }
}

// `entry` gives up `file` to the entry of the step at `before`.
data Step { entry: Size, file: Size, before: Size }

// Searches for a chain of entries that can each move over, and so free a file for `start`. If
// there's none, the entries that were tried outnumber their files, and no later search can help.
fn place(
  start: Size,
  options: [List<Size>],
  edit holders: Map<Size, Size>,
  edit is_contested: [Bool],
) {
  proved require start < options.size and are_fitting(holders, options)
  claim are_fitting(holders, options)

  var steps: List<Step> = [Step { entry: start, file: 0, before: 0 }], tried = Set<Size>(), at = 0
  while at < steps.size {
    invariant is_chain(steps, options)

    fitting = options[steps[at].entry]
    if fitting.first_where(file => not holders.has(file)) is some(free) {
      return move_over(steps, at, free, edit holders)
    }

    for file in fitting {
      entry = holders[file]
      if not is_contested[entry] and tried.add(file) {
        steps.push(Step { entry, file, before: at })
      }
    }

    at += 1
  }

  for step in steps { is_contested[step.entry] = true }
}

fn move_over(steps: [Step], last: Size, free: Size, edit holders: Map<Size, Size>) {
  claim every options: List<List<Size>> {
    if are_fitting(old holders, options)
        and is_chain(steps, options)
        and options[steps[last].entry].has(free) {
      are_fitting(holders, options)
    }
  }

  var at = last
  holders[free] = steps[at].entry
  while at != 0 {
    holders[steps[at].file] = steps[steps[at].before].entry
    at = steps[at].before
  }
}
