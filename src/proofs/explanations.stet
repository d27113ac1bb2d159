// The steps behind the claims of `explain`.
part of explanations

proof fn nobody_is_below_nobody(root: Account, names: [[u8]], depth: Int) {
  require 0 <= depth <= names.size
  decreases names.size

  claim if member_at(root, names[..depth]) is none { member_at(root, names) is none }

  if depth < names.size { nobody_is_below_nobody(root, names[..names.size - 1], depth) }
}

proof fn path_reads_back(root: Account, path: Str, steps: [Step]) {
  require leads_down(root, path.parts('/'), 0, steps)

  spec names = path.parts('/')
  claim every at, step in steps { step.terms.name == names[at] }
  claim steps.map(step => step.terms.name).join("/") == path
  claim names.join("/") == path

  prove every at, step in steps { step.terms.name == names[at] }
  parts_rejoin(path, names, "/")
}

proof fn full_cap_is_found(root: Account, names: [[u8]], steps: [Step], path: Text?) {
  spec full = steps.find_last_where(step => step.terms.cap == step.grant.hours)

  require leads_down(root, names, 0, steps)
  require if full is some(at) {
    path is some(named) and named == steps[..at + 1].map(step => step.terms.name).join("/")
  } else {
    path is none
  }

  claim is_lowest_full_cap(root, names, path)

  prove every at, step in steps {
    step.terms.name == names[at]
      and is_at_cap(root, names[..at + 1]) == (step.terms.cap == step.grant.hours)
  }

  if full is some(at) {
    prove steps[..at + 1].map(step => step.terms.name) == names[..at + 1]
  }
}
