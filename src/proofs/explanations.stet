// The steps behind the claims of `explain`.
part of explanations

proof fn nobody_is_below_nobody(root: Account, names: [[u8]], depth: Int) {
  require 0 <= depth <= names.size
  decreases names.size

  claim if member_at(root, names[..depth]) is none { member_at(root, names) is none }

  if depth < names.size { nobody_is_below_nobody(root, names[..names.size - 1], depth) }
}

proof fn path_reads_back(root: Account, path: Str, steps: [Step]) {
  require leads_down(root, path.parts('/'), 0, steps)

  spec names = path.parts('/')
  claim every at, step in steps { step.terms.name == names[at] }
  claim steps.map(step => step.terms.name).join("/") == path
  claim names.join("/") == path

  prove every at, step in steps { step.terms.name == names[at] }
  parts_rejoin(path, names, "/")
}
